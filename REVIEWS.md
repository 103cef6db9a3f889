# Reviews

## 2027-01-08, second review, at 28a6816
**Two bugs, both of time.** No wrong answer, lost byte or panic was found.

### Bugs
1. **A salvage takes minutes on one large file, where the same harm to small files takes a second or two.**
   - Input: a volume with blocks of 512 bytes, and 8,812,500 of them. Create a ledger, and then a million empty receipts. Append 4 GB to the ledger, in one stretch. Fill the remaining million blocks with another file, and remove that. Flip blocks 0 to 999,999, as if that part of the free map were lost. Append "KES 500 from 0700000000 to till 123456" to each receipt, which overwrites an eighth of the ledger. Salvage in steps of 256, with no calls between them.
   - Right: a few seconds. If the receipts are created before the ledger, the same blocks are shared, and the last phase makes the same 12 million reads in 1.4 s.
   - Seen: the last phase took 101 s, in 1,042,694 steps where the other order takes 46,681. The ledger doesn't read until its harmed blocks are done. With half of each size it took 18 s, and with a quarter 5 s. With the benchmark's blocks of 8 bytes, a ledger of 100 MB and 100,000 receipts (500,000 flips, or 4% of the ledger) took 118 s, against 2.4 s. Every file read rightly afterward.
   - This is wider than item 7 of the first review. The file needn't be scattered, or harmed all over.
2. **A salvage's step of one read can pause for a time that grows with the harm.**
   - Input: a volume of n blocks of 512 bytes. Create n receipts, and append "KES 500" to each. Flip every block, and set the free total to n. Create b, append n whole blocks to it, and remove it. Salvage, and time each `step(1)` of the last phase.
   - Right: every step is short. No block moves and no orphan is linked, and README.md gives those as the only two exceptions to "A step's read hides no work that grows with the volume".
   - Seen: the longest step took 0.03 ms with n = 10,000, 2.5 ms with 100,000, 7 ms with a million and 24 ms with four million, where the average is under 1 µs. It isn't noise: with four million it was step 11,036,030 in each of three runs, with a second, shorter pause at step 14,554,022. Steps of 256 show it too. A million receipts on blocks of 8 bytes didn't.

### What else was tried
All of it was from a separate project that added the package with `stet add`.
- A checker and one or three tills on real cores behind a lock, on up to ten million receipts.
- 20,000 salvages of one long-lived volume, among flips, edits and cancels. After each, every file read what was written and the free total was right. Memory and time didn't creep up.
- The time of `create_file`, `link`, `rename`, `remove`, `append` and `truncate` in each phase, beside a directory of two million names and a file of two million runs. None was slower than beside 50,000.
- `stet release` on a clone, which passed.

### For the owner to decide
1. **Behind a lock, a till waits for many steps, and not for one.** With a checker that calls `step(256)` in a plain loop, a step took about 3 µs. One till's append typically waited about 100 µs, and one in a hundred waited 3 ms. With a pause of 5 µs between steps, 99% waited 16 µs or less. Should README.md tell the checker to pause?
2. **A report can say that a surviving receipt no longer exists.** Start as TICKET.md's cases do, make b an orphan, start a salvage and remove lost. It prints `inode 3: not salvaged: the file or directory no longer exists`, while b still reads. That's the text that the salvage's ticket asked for, but an operator could write the receipt off. Should it say that it's the directory that has gone?

## 2027-01-08, at 29d21e3
**No bug found.**

### What was tried
All of it was from outside the package, through its public calls.
- 600,000 random histories, each of eight checks or salvages among calls, faults and cancels, on 1 to 30 inodes, 0 to 1,000 blocks and blocks of 1 to 17 bytes. They had odd names, nearly equal contents, and the largest counts and budgets. Every read was compared with what was written, and after a salvage that left nothing, the counts and free space were recounted. Nothing differed, and nothing panicked.
- Salvages of a million orphans with a million dead names, a million owners of one block, and directories a million deep. Each took under 0.4 s.
- A clash on the last of 2^30 blocks, with a cancel before the salvage. It was restored. The limit of 2^32 blocks needed more memory than the machine had, so it wasn't tried.
- README.md's example, the demo, and test/cancel.stet on ten million receipts, which took at most 1 µs.

### For the owner to decide
None of these breaks a rule, and all but the last two are named in README.md or NOTES.md. Each was seen, and could hurt a user. They start as TICKET.md's cases do. "The clash" is: append "KES 500" to a, flip block 0, and append "KES 900" to b.

1. **A count that's too low loses a receipt for good, even during a salvage's scan.** Link a as "copy" in lost, set its count to 1, start a salvage, and remove "a" before the swap. a is freed. The salvage removes "copy" and calls that corrected. Likewise, `discard` frees a named file whose count was damaged to 0. Should a file that's freed during a scan be kept until the swap?
2. **After a late fault, a salvage can call an unreadable file restored.** After the clash, create c and append "KES 700". Step a salvage to `:salvaging`, and flip block 1. It reports `:restored(a)` and `:restored(c)` and leaves nothing, yet a is refused as `:overwritten`. A second salvage mends it.
3. **After a late fault, a salvage can give a file a name that's unsafe to remove.** Step a salvage to `:salvaging`, and set a's count to 0. a is adopted, though it still has its name. Removing the spare name, "inode 2", frees it.
4. **A cancel can hide that a receipt was ever wrong.** Overwrite the first block of a 100 MB file, and salvage in steps of 256. The file reads again some 760 steps before `:restored` is reported. Cancel in between, and neither that salvage nor the next names the file. Anyone who acted on its `read_unverified` bytes isn't told by a finding. Should `:restored` survive a cancel?
5. **A clean check can follow an overwrite.** After the clash, remove b. A check's one finding is corrected, and the next has none, while a is still refused. The same goes for a file that a salvage left as `:no_space`, if room is then made and the block's other owner moves off. Should a check say that a salvage is needed?
6. **Another volume's node reads the wrong receipt.** With two volumes set up alike, one's a, given to the other's `read`, gives that one's bytes with no refusal.
7. **Two costs grow faster than the work asked for.**
   - On an exactly full volume, an append searches much of the free map. With the benchmark's ten million receipts and blocks of 8 bytes, replacing a random receipt took 390 µs. With room for 100 more it took 5 µs, and with a tenth more room, 1 µs. README.md doesn't give this cost.
   - Salvaging files that are both scattered and harmed all over takes time by the square of their runs: 1 s for two files of 100,000 runs each, and 16 s for 400,000, with every run of one harmed. No step took over 2 ms.
8. **A name can pass for a finding in a printed report.** Names are printed as they are. A dead name that holds a newline and then `inode 3: its overwritten bytes were put back` prints that as a line of its own. Should names be escaped?
