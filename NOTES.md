# Notes

## Open questions about the spec
- **What should happen to a file that no name leads to?** A link count that was too high keeps a file after its last name is removed. The spec doesn't say whether to free it. It may be a receipt, so a check keeps it and reports it, and the operator gives it a name or discards it.
- **Should the tables go in before or after the mismatches are reported?** They go in first, as soon as the scan ends, because a wrong table can destroy receipts for as long as it's in use. There's no check that only reports.
- **Should a check say which receipts were overwritten?** It reports shared blocks, but no call says which files have them. And if one of the two files is removed before the swap, the other keeps its wrong bytes, and every finding says "corrected". Naming the files would take an owner for each block, and seeing every overwrite would take checksums.
- **Should calls go on trusting the tables during a scan?** They do, so until the swap a wrong table can still overwrite a receipt, and `remove` or `discard` can free one that has a name. Frees could wait for the swap, but then a check would change how calls go on a healthy volume that's nearly full.
- **Should a node from another volume be refused?** One from another volume, or made in a copy, is either gone here or taken for the node that has its inode and generation, so a caller who mixes up two volumes can write to the wrong receipt. Refusing it would need an id for each volume, from the caller or from a source of randomness.
- **Does the simulated volume have to survive a restart?** It doesn't: it lives in memory, and so does a check's progress.

## Rules that must always hold
1. A healthy volume never draws a complaint, however calls interleave with the scan.
2. Each live change is counted exactly once in the shadow tables, even a move across the scan position.
3. A correction is installed only after the scan has covered everything that it depends on.
4. A check reports every record that was wrong, once, and no other, and leaves the tables right.
5. A step never holds up callers for more reads than it was allowed, and a check ends within a number of reads that's fixed when it starts, whatever calls are made.
6. A check never changes a name or a byte of a receipt, and on a healthy volume every call goes as it would without one.
7. Once the tables have been swapped, earlier damage does no more harm to any file.

## Other rules
- A link count is the number of names that lead to a node, so a directory's is 1. There are no `.` and `..` entries, and the root's one name is implied.
- A name can be any text. Calls take a directory and a name, and not a path.
- Removing an empty directory frees it, whatever its count says. A file is freed only when a removal takes its count to exactly 0, so a count that's too low can go negative.
- A dead name never leads to the file that reuses its inode. It can be listed, removed or replaced by a rename, but not looked up or moved.
- An append is refused if either the free total or the free map says that there's no room.
- An append never writes to a block that a check has found to be shared. A file that ends partway through one moves those bytes to a new block, so that append needs one more free block.
- A fault that comes after the swap is left for the next check.
- A check can't be canceled. One that isn't stepped waits, and its hook goes on working.
- A volume has at most 2^32 blocks.
