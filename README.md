# repair
Checks and repairs a volume's link counts and free-space records while the volume stays in use. The package has a simulated volume, in memory, with files, directories and hard links, and a checker that you run a few reads at a time between ordinary calls. A salvage goes on from a check to undo the harm that wrong records did.

Add it to your project with `stet add DIR local/repair`, where DIR is this folder.

```stet
import local/repair { Geometry, Volume, root }

fn main() {
  var volume = Volume(Geometry { inode_count: 1000, block_count: 4000, block_size: 512 })
  receipt = volume.create_file(root, "receipt")
  volume.damage(:link_count(receipt, 3))

  volume.start_check()
  while volume.is_checking() {
    for finding in volume.step(64).findings { Console.print("{finding}") }
    volume.append(receipt, "KES 500\n")  // Any call can go between two steps.
  }
}
```
This prints `inode 1: link count was 3, now 1`. demo/main.stet is a longer example: `stet build demo/main.stet -o tmp/demo && tmp/demo`.

| To | Call |
|-|-|
| Change names | `create_file`, `create_directory`, `link`, `rename`, `remove` |
| Change a file | `append`, `truncate` |
| Look | `lookup`, `list`, `read`, `size`, `exists`, `is_directory`, `link_count`, `free_blocks` |
| Recover what's left of an overwritten file | `read_unverified` |
| Simulate a fault | `damage` |
| Check and repair | `start_check`, `step`, `is_checking`, `phase` |
| Check, repair and undo the harm | `start_salvage`, and then the same |
| Stop a check or a salvage | `cancel` |
| Deal with one orphan | `link` to keep it, or `discard` |

A refused call fails with a `Refusal` and changes nothing.

**Use a node only with the volume that made it.** Another volume may take it for one of its own files, and read or change the wrong receipt. That isn't refused.

## Behind a lock
To share a volume between cores, put it behind a lock, and **pause after each step**:

```stet
locked port Store = Volume { append, is_checking, start_check, step }

fn run_check() {
  Store.start_check()
  while Store.is_checking() {
    for finding in Store.step(256).findings { Console.print("{finding}") }
    _ = Timer.sleep(20us)  // This gives the tills their turn.
  }
}
```
A step holds the lock just as any other call does, but the lock doesn't make callers take turns. In a plain loop the checker takes it again before a waiting till has woken, so **the till waits for many steps, and not for one**. bench/waits.stet times one till's appends during a check of three million receipts, whose steps typically take 3 µs:

| The checker | A typical append | 99% of appends | The whole check |
|-|-|-|-|
| In a plain loop | 40 to 50 µs | within 0.4 to 2 ms | 0.1 s |
| With the pause | 1 µs | within 7 µs | 2.9 s |

The check takes that much longer because Linux adds about 50 µs to each sleep. A larger budget ends it sooner, and makes a till that meets a step wait longer.

## Overwritten receipts
A block that's wrongly marked free can be given to a second file, or to the same file twice, and its owners then write over each other. The rule is that **`read` is refused as `:overwritten` exactly when one of the file's bytes differs from what was written to it.** Otherwise it gives the bytes that were appended and not truncated away. That holds from the moment of the overwrite, with or without a check.

So a file that was written over still reads if its own bytes are all right, and reads again once the wrong ones are truncated away. Checks and appends don't make wrong bytes readable, but a salvage puts the right ones back. `read_unverified` gives the bytes as they now lie.

Each block remembers who wrote to it last, and is copied for that owner before another one writes. `read` compares the block with that copy, byte for byte. There's no checksum, so no overwrite can go unseen by chance.

## How a check works
1. **Scan.** It counts every name and every run of blocks into shadow tables. A hook passes on changes to what it has already scanned. A move is a removal and an addition, each judged by its own side of the scan position. New names and runs ahead of the scan count as scanned, so the hook takes them and the scan doesn't have to.
2. **Swap.** Once everything is covered, the shadow tables become the live ones, in constant time.
3. **Report.** It compares the retired tables with the new ones. A record that's about to change before its turn is saved first, so the findings are exactly what was wrong at the swap.

`step(n)` makes at most n reads. A read is of one inode, one directory entry, one run of up to 64 blocks, one link count, one word of the free map, or the free total. So a huge directory or file is spread over many steps too.

Whatever calls come in between, a whole check takes at most:
- one read for each inode that had ever been used, each name and each run, as they were when it started;
- one for the swap;
- one for each word of the free map (64 blocks), and one for each inode in the `Geometry`.

| Finding | Meaning | Corrected by a check |
|-|-|-|
| `:link_count(node, mismatch)` | The count wasn't the number of names | Yes |
| `:marked_free(run)` | Blocks in use were marked free | Yes |
| `:leaked(run)` | Blocks that no file has were marked used | Yes |
| `:free_blocks(mismatch)` | The free total was wrong | Yes |
| `:orphan(node)` | A count was too high, so a file outlived its last name | No: `link` or `discard` it |
| `:dead_names(count)` | A count was too low, so a file was freed while it had names | No: find them with `list` and `exists`, and `remove` them |
| `:shared(run)` | Blocks were given out twice, so data was overwritten | No, but they now stay used until all their files let go, and nothing writes to them |

The volume's calls trust its tables, so damage can lose data until the swap. The last three findings report the harm that still shows at the swap. A check doesn't look at bytes, so **a clean report doesn't mean that no receipt was overwritten**: if one of a block's two files let go of it before the swap, the block is at most reported as `:marked_free`. It's `read` that tells. The checker itself trusts the directories and the files' block lists.

## How a salvage works
`start_salvage(directory)` starts a check, and follows its report with the phase `:salvaging`. `step` drives it all, and `is_checking` is true to the end. That phase goes through the inodes in order, and deals with each as it is when it gets there. Orphans are linked into the directory.

| Finding | Meaning | Corrected |
|-|-|-|
| `:name_removed(directory, name)` | A dead name was removed | Yes |
| `:adopted(file)` | An orphan was linked under its own text, such as "inode 3" | Yes |
| `:restored(file)` | Wrong bytes were put back as they were written, and the file reads again | Yes |
| `:left(file, :no_space)` | No block was free, so it couldn't move off a shared one | No |
| `:left(file, :name_taken)`, `:left(file, :gone)` | An orphan's name was in use, or the directory had been removed | No |

A finding always prints as one line, and two different names never print alike. A name's double quote, backslash, newline, carriage return and tab print as `\"`, `\\`, `\n`, `\r` and `\t`. Any other character from U+0000 to U+001F or U+007F to U+009F, and U+2028 and U+2029, print as `\u` and four lowercase hex digits. The finding's value holds the name unchanged.

All but one of a shared block's owners move to free blocks, which has no finding. No other block moves. A later salvage tries again at what was left. Like any call, a salvage trusts the tables, so a fault after its swap is left for the next one.

Examining, moving or restoring one block is one read. Whatever calls come in between, the phase takes at most these reads, counted as it begins:
- three for each inode that had ever been used;
- one for each name, and one for each block of each file;
- one for each word of the free map, which it goes through at most once in search of free blocks.

## Canceling
`cancel()` is never refused, and never changes a name, a byte, a link count, the free space or whether a file reads. Canceling twice is the same as canceling once.

| In the phase | What it does |
|-|-|
| `:idle` | Nothing. |
| `:scanning` | The check or salvage ends at once. It has corrected nothing, and reports nothing. |
| `:reporting` | The corrections are already in, so **the report goes on, and you have to step it to its end**. A salvage's last phase is called off, and `:idle` follows the report. |
| `:salvaging` | The salvage ends at once, with no more findings. What it has done stays done, and the rest is left as it is, even in a file that it was partway through. |

Once the phase is `:idle`, a new check or salvage can start straight away. It starts from the beginning, and takes no extra reads.

A canceled scan leaves its counts in the shadow tables, since emptying those would hold up the tills. They're only marked as leftovers, and each is swept away when a record that bears on it is next scanned or changed (leftovers.stet).

## Speed
`stet build bench/main.stet -o tmp/bench && tmp/bench 10000000` checks ten million receipts. On a four-core test machine that took 42 million reads, in about 0.6 s. A step of 256 reads typically took 2 to 4 µs, 99.9% took under 50 µs, and the longest took about 2 ms. The checker's tables are allocated with the volume: 56 bytes for each inode and 32 for every 64 blocks. None of them grows. A record that the report saves takes a few dozen bytes more until its turn, and a word with a shared block takes 512.

### What a salvage costs
test/salvage.stet salvages a million receipts in one directory and a ledger of 100 MB, in blocks of 512 bytes, with 2,000 overwritten blocks, 1,000 dead names and 1,000 orphans. It files a receipt and adds to the ledger after each step. The last phase took 4.3 million reads, of a limit of 5.3 million, in about 0.1 s. A step of 256 reads typically took 4 µs, 99.9% took about 50 µs or less, and the longest took under 0.2 ms.

The last phase's time grows in step with its reads, however large or scattered the files are. test/heavy_harm.stet times it:

| What was overwritten | Budget | The last phase | 99.9% of steps | The longest |
|-|-|-|-|-|
| An eighth of a ledger of 4 GB | 256 | 1.1 to 1.7 s | 0.14 ms | 0.4 ms |
| 500,000 blocks of 8 bytes, in a ledger of 100 MB | 256 | 1.1 to 1.9 s | 0.22 ms | 0.5 ms |
| All of a file of 400,000 runs | 256 | 0.3 s | 0.2 ms | 0.2 ms |
| Four million receipts, none of which has to move | 1 | 2.7 s | 2 µs | 0.1 ms |

Three things can make a step longer than its reads suggest:
- **Moving a block** now and then shifts many of the file's runs along their list, to make room for the next moves or to bring that room along (gap_list.stet). A step ends early once it has shifted 256 runs for each read of its budget. With every run split, the longest step took 1.5 ms on a file of 400,000 runs, and 15 ms on one of four million.
- **Linking an orphan** may grow the directory's hash table, as any new name may. At about a million names that took 33 ms, so give a salvage a directory of its own.
- **Freeing small records by the million,** in a program that uses one core. Stet's runtime saves up freed memory and gives it back all at once, in whichever call frees the last piece. A step frees a dead name that it removes, the counts of a word that's no longer shared, and a record that the report had saved. With a million dead names, shared blocks or saved records there was no such pause. With four million there were one to three, of up to 3 ms, and with 16 million the longest took 5 ms. Putting back a block frees nothing that lasts, so it doesn't bring one on.

Each run takes 8 bytes more so that a salvage can find a block by its position. Each inode takes 16 more, for where its list of runs has room. With the salvage's table, that makes the benchmark's ten million receipts take 4.1 GB where they took 3.5.

### What canceling costs
test/cancel.stet cancels each phase, starts again where it can, and takes a step. On ten million receipts (give it that number), the three together took at most 2 µs.

From a canceled scan until the next swap, each change and each scanned record also looks for a leftover. In the benchmark on ten million receipts, calls then took about 30% longer than with no check, and that next check took 0.9 s where a busy one takes 0.5. Its steps of 256 reads typically took 5 µs. The benchmark's memory grew by 0.2 GB, as the rest of the tables came into use.

### What verified reads cost
- **Memory.** Each block takes 16 bytes more, which is 3% with blocks of 512 bytes. Each owner that's written over also takes a copy of the block and a few dozen bytes, until it lets go of the block or is salvaged. The volume then keeps that memory for later copies, since giving it back would hold up a step. A healthy volume has no copies.
- **Appends and truncations** take time for the blocks that they touch. Appending 8 bytes and truncating them off again takes about 19 ns, whether the file has 356 bytes or 100 MB (test/large_file.stet). Keeping track of writers makes the benchmark's calls, on blocks of 8 bytes, about 5 to 20% slower.
- **While a volume has any copies,** reading, writing or freeing a block takes a lookup in a hash table. With 200,000 copies, that added about 3 ms to a call on 100 MB, and the append that last grew the table took 2 ms. With none, a read costs no more than `read_unverified`.

## What's proved
These hold for any order of calls, faults, steps and cancels. They're claims on `Volume` and its calls in repair.stet. They compare the tables with a plain count of the names and runs (counting.stet), and the findings with what that count says is wrong (truth.stet).

A volume is *healthy* if its tables are right, it has no orphan, dead name or shared block, each directory has one name, and no earlier damage is still being reported. A new volume is healthy, and every call but `damage` keeps it so.

### Checks
- **A healthy volume never draws a complaint.** No step of a check on one has a finding.
- **Each change is counted exactly once.** Between any two calls during a scan, the shadow tables and the number of dead names equal a count of the records that the scan has covered. A canceled scan's leftovers aren't counted, and none is left at the swap.
- **Corrections go in only once everything is covered.** A scan that isn't canceled can only end in the swap, and no other step of a check changes a live table.
- **The tables that go in are right,** however wrong the old ones were, and stay right until the next `damage`.
- **A check's report is true and complete.** Each finding, with its numbers, is true of the volume just before the swap. Every record that was then wrong, every orphan, every shared block and the number of any dead names is reported exactly once, even if the check is canceled after the swap.
- **A check never changes a name or a byte.** A salvage does so only in its last phase, which a plain check never gets to.

### Salvages
- **A salvage never frees a file, changes a name that leads to something, or changes what was written to a file.**
- **It never makes a readable file unreadable,** unless a fault comes after its swap.
- **On a healthy volume where nothing was overwritten, it changes and reports nothing.** Only `damage` can lead to an overwrite.

So what's proved is that a salvage loses nothing. That it undoes the harm, and that its last phase's findings are true, is only tested.

### Steps
- **A check ends within the reads given above, and so does a salvage's last phase.** Each step makes at least one read, and no call or fault raises the limit.
- **A step makes no more reads than its budget, and never loops forever.** One read of a check counts or compares at most one record. One read of a salvage's last phase moves or restores at most one block, and takes the search for space at most one word further. A step returns at most 192 findings for each read.
- **Dropping an overwritten block's copy frees no memory.**

### Canceling
- **`cancel` changes no name, byte, link count or free space, nor whether a file reads.**
- **It ends a scan or a last phase at once, and leaves a report just as it was,** with no last phase to follow. With nothing running, or straight after another cancel, it changes nothing at all.
- **It neither allocates nor frees memory.** How long it takes is only tested.

### Other calls
- **A read that succeeds gives exactly what was written to the file.** What was written starts empty, and for as long as the file exists, only its own appends and truncations change that.
- **A read of a file that exists is refused only if its bytes are wrong,** that is, if `read_unverified` gives something other than what was written.
- **A refused call changes nothing.**
- **While the tables are right, `discard` refuses a file that has a name.**

### Where the proofs stop
- They're about calls that return. That no call panics isn't proved: see the checks at run time below.
- They count reads, and not time. A step's work is counted in calls of the functions that fetch, count and compare records, or search for and put back blocks, so a loop that went around those wouldn't be counted. How long a read, the swap or the hook takes is only measured, by the benchmark.
- They're about what the volume holds. That `lookup`, `list`, `link_count` and `free_blocks` show it rightly is only tested.
- They take the directories and the files' block lists as the truth, and faults to be those that `damage` makes.

## What's only tested
- **A salvage does its whole job.** If it isn't canceled and leaves nothing, and no fault comes after its swap, then every file reads, no copy remains and the next check has no findings. Its findings say just what it did, once each, it leaves only what it can't do, and only shared blocks move. Each step is held to that among random calls and faults, and for every placing of two calls in two small salvages (tests/salvaging.tests).
- **A check or a salvage goes the same way whatever was canceled before it,** with the same reads and findings at each step. It's compared with a twin that has no past, among random calls and faults.
- **Canceling, and starting again, is about as quick on a million receipts as on ten.**
- **The volume's calls do what was asked:** which of them are accepted, and where names end up. They're compared with a plain model.
- **A file's bytes go wrong only if another owner writes to one of its blocks,** so any other file always reads. That's compared with a ledger of all writes, on badly damaged volumes. The same test sees that no copy outlives its owner.
- **After the swap, an append is accepted whenever it fits,** and moves a file off a shared block only if it would write there.
- **A small edit is about as fast on a large file as on a small one.**
- **On a healthy volume, calls go as they would without a check.** They're compared with an unchecked twin.
- **Old damage does no more harm after the swap.** No call changes a byte that it wasn't asked to, leaves a dead name or gives a block a second owner.
- **A step's read hides no work that grows with the volume.** The memory that it asks for is held to a limit, on badly damaged volumes. Each read is also timed, in salvages of many sizes of block and file. There are the three exceptions under "What a salvage costs".
- **A salvage's last phase takes time in step with its reads.** A pass through a file is held to a few shifted runs for each block, whichever blocks move and however a till edits its end, and large and scattered files are timed.
- **Findings have the right text,** and `is_corrected` is false of just those of a check's that the next check repeats, and of `:left`. Any finding is one line, a name can be read back from it, and the reason that it gives for leaving a file is true.
- **Several cores can share a volume behind a lock.**

The proved rules are tested as well, against a separate stop-the-world recount. That's done among random calls and faults, which include calls on orphans and on nodes that are gone, and for every placing of two or three calls in two small checks.

## What's checked at run time
Indexes and sums are, where they aren't proved. So is what an edit of a file or a directory takes for granted: that the inode is of that kind, that a name to add is unused, and that a name, a run or a block to remove is there. So is that a word which a salvage has noted as having a free block still has one. A failure would be a bug in this package, and panics. A `Geometry`, a budget or a flipped block that's out of range is the caller's mistake, and panics too.
