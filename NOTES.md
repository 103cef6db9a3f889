# Notes

## Open questions about the spec
None.

## Rules that must always hold
1. A healthy volume never draws a complaint, however calls interleave with the scan.
2. Each live change is counted exactly once in the shadow tables, even a move across the scan position.
3. A correction is installed only after the scan has covered everything that it depends on.
4. A check reports every record that was wrong, once, and no other, and leaves the tables right. One that's canceled before its swap corrects and reports nothing.
5. A step never holds up callers for more reads than it was allowed, and a check ends within a number of reads that's fixed when it starts, whatever calls are made. So does a salvage's last phase, from when that begins.
6. A check never changes a name or a byte of a receipt, and on a healthy volume every call goes as it would without one. Only the steps of a salvage's last phase may change them, and on a healthy volume those change and report nothing.
7. Once the tables have been swapped, earlier damage does no more harm to any file.
8. A read that succeeds gives exactly what was written to that file, whatever the damage.
9. A file whose blocks no other owner has written to always reads. Wrong bytes that were moved to a new block still count as written over, until a salvage puts them back.
10. A salvage never frees a file, removes a name that leads to something, or changes what was written to a file. Unless a fault comes after its swap, it never makes a readable file unreadable, even between steps.
11. If a salvage isn't canceled and leaves nothing, and no fault comes after its swap, then every file reads at its end and the next check has no findings, whatever calls came between its steps.
12. `cancel` never changes a name, a byte, a link count or the free space, or whether a file reads, and never cuts a report short.
13. Canceling is about as quick on ten million receipts as on ten.
14. A check or a salvage that isn't canceled goes the same way, read for read, whatever was canceled before it.
15. A finding's text is always one line, and two different names never print alike.
16. A salvage's last phase takes time about in step with its reads, however large or scattered the files are, and in whichever order they were created. Its steps are short, but for README.md's three exceptions.

## Other rules
The owner has settled these seven.
- A salvage gives an overwritten receipt back. No other call does.
- An orphan is kept and reported, since it may be a receipt. A salvage links it.
- The tables go in before the report. There's no check that only reports.
- A check doesn't look at bytes. `read` is what tells whether a receipt was overwritten.
- Calls go on trusting the tables during a scan, since the tills can't wait for it.
- Using a node with another volume is the caller's mistake, and isn't refused.
- The volume lives in memory, and so does a check's progress.

The rest are this package's choices. The owner has kept those that REVIEWS.md asked about.
- A link count is the number of names that lead to a node, so a directory's is 1. There are no `.` and `..` entries, and the root's one name is implied.
- A name can be any text. Calls take a directory and a name, and not a path.
- Removing an empty directory frees it, whatever its count says. A file is freed only when a removal takes its count to exactly 0, so a count that's too low can go negative.
- A dead name never leads to the file that reuses its inode. It can be listed, removed or replaced by a rename, but not looked up or moved.
- An append is refused if either the free total or the free map says that there's no room.
- An append never writes to a block that a check has found to be shared. A file that ends partway through one moves those bytes to a new block, so that append needs one more free block.
- A fault that comes after the swap is left for the next check.
- A check or a salvage that isn't stepped waits until it's canceled, and its hook goes on working.
- If a salvage is canceled after it has put back a file's last wrong bytes but before it has said so, the file reads, and no salvage reports it as `:restored`.
- A salvage removes a dead name that's in an orphan's way, so only a live one makes it `:name_taken`.
- `:left(file, :gone)` prints that the file still exists, but the directory for orphans was removed. Any other `:left` prints its refusal's own text.
- Of a shared block's owners, the one that a salvage reaches last stays. It doesn't go back to a file that it has left, even if there's room by then.
- Like an append, a move off a shared block needs both the free total and the free map to say that there's room.
- A file is reported as `:restored` when the salvage has been through its blocks, if it's still there. One that reads again but still shares a block is both `:restored` and `:left`.
- After a fault that follows its swap, a salvage may write to a block that the tables don't show as shared, and may report as `:restored` a file that has been overwritten again. `read` still refuses it.
- A salvage's step may stop short of its budget after it moves a block in a file of many runs.
- A volume has at most 2^32 blocks.
