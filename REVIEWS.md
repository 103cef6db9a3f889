# Reviews

## 2027-01-08, at 29d21e3
**No bug found.**

### What was tried
All of it was from outside the package, through its public calls.
- 600,000 random histories, each of eight checks or salvages among calls, faults and cancels, on 1 to 30 inodes, 0 to 1,000 blocks and blocks of 1 to 17 bytes. They had odd names, nearly equal contents, and the largest counts and budgets. Every read was compared with what was written, and after a salvage that left nothing, the counts and free space were recounted. Nothing differed, and nothing panicked.
- Salvages of a million orphans with a million dead names, a million owners of one block, and directories a million deep. Each took under 0.4 s.
- A clash on the last of 2^30 blocks, with a cancel before the salvage. It was restored. The limit of 2^32 blocks needed more memory than the machine had, so it wasn't tried.
- README.md's example, the demo, and test/cancel.stet on ten million receipts, which took at most 1 µs.

### For the owner to decide
None of these breaks a rule, and all but the last two are named in README.md or NOTES.md. Each was seen, and could hurt a user. They start as TICKET.md's cases do. "The clash" is: append "KES 500" to a, flip block 0, and append "KES 900" to b.

1. **A count that's too low loses a receipt for good, even during a salvage's scan.** Link a as "copy" in lost, set its count to 1, start a salvage, and remove "a" before the swap. a is freed. The salvage removes "copy" and calls that corrected. Likewise, `discard` frees a named file whose count was damaged to 0. Should a file that's freed during a scan be kept until the swap?
2. **After a late fault, a salvage can call an unreadable file restored.** After the clash, create c and append "KES 700". Step a salvage to `:salvaging`, and flip block 1. It reports `:restored(a)` and `:restored(c)` and leaves nothing, yet a is refused as `:overwritten`. A second salvage mends it.
3. **After a late fault, a salvage can give a file a name that's unsafe to remove.** Step a salvage to `:salvaging`, and set a's count to 0. a is adopted, though it still has its name. Removing the spare name, "inode 2", frees it.
4. **A cancel can hide that a receipt was ever wrong.** Overwrite the first block of a 100 MB file, and salvage in steps of 256. The file reads again some 760 steps before `:restored` is reported. Cancel in between, and neither that salvage nor the next names the file. Anyone who acted on its `read_unverified` bytes isn't told by a finding. Should `:restored` survive a cancel?
5. **A clean check can follow an overwrite.** After the clash, remove b. A check's one finding is corrected, and the next has none, while a is still refused. The same goes for a file that a salvage left as `:no_space`, if room is then made and the block's other owner moves off. Should a check say that a salvage is needed?
6. **Another volume's node reads the wrong receipt.** With two volumes set up alike, one's a, given to the other's `read`, gives that one's bytes with no refusal.
7. **Two costs grow faster than the work asked for.**
   - On an exactly full volume, an append searches much of the free map. With the benchmark's ten million receipts and blocks of 8 bytes, replacing a random receipt took 390 µs. With room for 100 more it took 5 µs, and with a tenth more room, 1 µs. README.md doesn't give this cost.
   - Salvaging files that are both scattered and harmed all over takes time by the square of their runs: 1 s for two files of 100,000 runs each, and 16 s for 400,000, with every run of one harmed. No step took over 2 ms.
8. **A name can pass for a finding in a printed report.** Names are printed as they are. A dead name that holds a newline and then `inode 3: its overwritten bytes were put back` prints that as a line of its own. Should names be escaped?
