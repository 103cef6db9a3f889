# repair
Checks and repairs a volume's link counts and free-space records while the volume stays in use. The package has a simulated volume, in memory, with files, directories and hard links, and a checker that you run a few reads at a time between ordinary calls.

Add it to your project with `stet add DIR local/repair`, where DIR is this folder.

```stet
import local/repair { Geometry, Volume, root }

fn main() {
  var volume = Volume(Geometry { inode_count: 1000, block_count: 4000, block_size: 512 })
  receipt = volume.create_file(root, "receipt")
  volume.damage(:link_count(receipt, 3))

  volume.start_check()
  while volume.is_checking() {
    for finding in volume.step(64).findings { Console.print("{finding}") }
    volume.append(receipt, "KES 500\n")  // Any call can go between two steps.
  }
}
```
This prints `inode 1: link count was 3, now 1`. demo/main.stet is a longer example: `stet build demo/main.stet -o tmp/demo && tmp/demo`.

| To | Call |
|-|-|
| Change names | `create_file`, `create_directory`, `link`, `rename`, `remove` |
| Change a file | `append`, `truncate` |
| Look | `lookup`, `list`, `read`, `size`, `exists`, `is_directory`, `link_count`, `free_blocks` |
| Simulate a fault | `damage` |
| Check and repair | `start_check`, `step`, `is_checking`, `phase` |
| Deal with an orphan | `link` to keep it, or `discard` |

A refused call fails with a `Refusal` and changes nothing. To share a volume between cores, put it behind a lock, as in `locked port Store = Volume { append, start_check, step }`. A step then holds the lock just as any other call does (tests/sharing.tests).

## How a check works
1. **Scan.** It counts every name and every run of blocks into shadow tables. A hook passes on changes to what it has already scanned. A move is a removal and an addition, each judged by its own side of the scan position.
2. **Swap.** Once everything is covered, the shadow tables become the live ones, in constant time.
3. **Report.** It compares the retired tables with the new ones. A record that's about to change is compared first, so the findings are exactly what was wrong at the swap.

`step(n)` makes at most n reads. A read is of one inode, one directory entry, one run of up to 64 blocks, one link count, one word of the free map, or the free total. So a huge directory or file is spread over many steps too.

| Finding | Meaning | Corrected |
|-|-|-|
| `:link_count(node, mismatch)` | The count wasn't the number of names | Yes |
| `:marked_free(run)` | Blocks in use were marked free | Yes |
| `:leaked(run)` | Blocks that no file has were marked used | Yes |
| `:free_blocks(mismatch)` | The free total was wrong | Yes |
| `:orphan(node)` | A count was too high, so a file outlived its last name | No: `link` or `discard` it |
| `:dead_names(count)` | A count was too low, so a file was freed while it had names | No: find them with `list` and `exists`, and `remove` them |
| `:shared(run)` | Blocks were given out twice, so data was overwritten | No, but they now stay used until all their files let go |

The volume's calls trust its tables, so damage can lose data until the swap. The last three findings report what it has already done. The checker itself trusts the directories and the files' block lists.

## Speed
`stet build bench/main.stet -o tmp/bench && tmp/bench 10000000` checks ten million receipts. On a four-core test machine that took 42 million reads, in 0.4 to 0.9 s. A step of 256 reads typically took 2 to 5 µs, and 99.9% took under 30 µs. The checker's tables are allocated with the volume: 9 bytes for each inode and 9 for every 64 blocks.

## What's proved
- No step changes a live table while any part of the volume is left to scan. The step after the scan's last one installs the shadow tables, and no other step changes the live ones.
- A step never changes a directory, a file's block list or its bytes.
- The reads that a step reports are within its budget, and at least one while a check is running. The scan moves one position for each read, and the report makes at most one comparison for each.
- A read of the scan only moves forward, crosses at most one record, and adds one to a shadow link count just if that record is a name for that inode.
- Told of a name that's added or removed, the hook changes that one shadow count by one if the place was scanned. It ignores a name or a run at a place that wasn't.

## What's only tested
That those pieces add up is tested and not proved. That includes telling the hook of every change, reading a record from its place, and the free map's counting.
- **Each change is counted once:** the shadow tables equal a plain recount of the scanned records, after every random call and every read, with and without faults.
- **No false complaint:** a healthy volume draws no finding among random calls, and they go as they do on an unchecked twin.
- **The report is true and complete, and the tables end up right:** both are compared with a stop-the-world recount, among random calls and faults, and for every placing of two calls from a list of ten in a small check.
- **A check ends,** even if the volume grows faster than it's read.
- **The volume itself** agrees with a plain model, and works with several cores behind a lock.

Indexes and sums are checked at run time where they aren't proved. A `Geometry`, a budget or a flipped block that's out of range is the caller's mistake, and panics.
