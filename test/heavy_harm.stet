// Salvages volumes on which a great many blocks were overwritten, and fails if the last phase is
// slow, holds up the tills or leaves any harm. The largest takes 9 GB of memory.

import random
import repair { Budget, Finding, Geometry, Node, Volume, root }

const receipt = "KES 500 from 0700000000 to till 123456"

type Failure = too_slow | wrong_report | wrong_bytes | wrong_free_total

// Each of the files was given `text`, this many times over.
data Written { files: List<Node>, text: Text, times: Size = 1 }

// A harmed volume, and what a salvage has to make of it. None has a block to spare in the end.
data Case { volume: Volume, written: List<Written>, report: List<Finding> }

type Order = ledger_first | receipts_first

fn create_receipts(edit volume: Volume, count: Size) -> List<Node> {
  List.filled_by(count, n => volume.create_file(root, "{n}"))
}

fn fill(edit volume: Volume, size: Size) {
  volume.append(volume.create_file(root, "filler"), "b".repeat(size))
}

// Receipts overwrite the start of a ledger.
fn ledger_case(block_size: Size, megabytes: Size, count: Size, order: Order) -> Case {
  harmed = count * receipt.size.ceil_div(block_size)
  block_count = megabytes * 1_000_000 / block_size + harmed
  var volume = Volume(Geometry { inode_count: count + 3, block_count, block_size })
  var receipts = create_receipts(edit volume, count + 1)
  ledger = receipts.remove(if order is :ledger_first { 0 } else { count })
  megabyte = "l".repeat(1_000_000)
  for _ in 0..megabytes { volume.append(ledger, megabyte) }
  fill(edit volume, harmed * block_size)
  volume.remove(root, "filler")

  for block in 0..harmed { volume.damage(:flip_block(u32(block))) }
  for file in receipts { volume.append(file, receipt) }
  written: List<Written> = [
    Written { files: [ledger], text: megabyte, times: megabytes },
    Written { files: receipts, text: receipt },
  ]

  Case { volume, written, report: [:restored(ledger)] }
}

// The files a and b have every other block, and c overwrites all of a's.
fn scattered_case(runs: Size) -> Case {
  var volume = Volume(Geometry { inode_count: 5, block_count: 3 * runs, block_size: 8 })
  (a, b, c) =
    (volume.create_file(root, "a"), volume.create_file(root, "b"), volume.create_file(root, "c"))
  for _ in 0..runs {
    volume.append(a, "aaaaaaaa")
    volume.append(b, "bbbbbbbb")
  }

  fill(edit volume, 8 * runs)
  for run in 0..runs { volume.damage(:flip_block(u32(2 * run))) }
  volume.damage(:free_blocks(runs))
  volume.append(c, "c".repeat(8 * runs))
  volume.remove(root, "filler")
  written = [(a, "a"), (b, "b"), (c, "c")].map(((file, letter)) => Written {
    files: [file],
    text: letter.repeat(8),
    times: runs,
  })

  Case { volume, written, report: [:restored(a)] }
}

// A file that's gone has overwritten every receipt, so no block has to move.
fn receipts_case(block_size: Size, count: Size, text: Str) -> Case {
  block_count = count * text.size.ceil_div(block_size)
  var volume = Volume(Geometry { inode_count: count + 2, block_count, block_size })
  files = create_receipts(edit volume, count)
  for file in files { volume.append(file, text) }
  for block in 0..block_count { volume.damage(:flip_block(u32(block))) }
  volume.damage(:free_blocks(block_count))
  fill(edit volume, block_count * block_size)
  volume.remove(root, "filler")
  report = files.map(file => Finding.restored(file))
  Case { volume, written: [Written { files, text }], report }
}

// Returns how long each step of the last phase took.
fn Case.salvage(edit self, budget: Budget) -> List<Duration> {
  @volume.start_salvage(root)
  while @volume.phase() is not :salvaging { _ = @volume.step(256) }

  var times = List<Duration>(), report = List<Finding>()
  while @volume.is_checking() {
    start = Clock.monotonic()
    progress = @volume.step(budget)
    times.push(Clock.monotonic() - start)
    report.append(progress.findings)
  }

  if report != @report { fail Failure.wrong_report }
  if @volume.free_blocks() != 0 { fail Failure.wrong_free_total }
  for written in @written {
    if not written.files.all(file => written.matches(@volume.read(file))) {
      fail Failure.wrong_bytes
    }
  }

  times
}

fn Written.matches(self, bytes: [u8]) -> Bool {
  bytes.size == @text.size * @times and bytes.chunks(@text.size).all(chunk => chunk == @text.bytes)
}

// A step that's slow in only some runs was held up by the machine, so a slow case is run again, and
// each step is judged by its best time.
fn try_case(
  title: Str,
  budget: Budget,
  is_quick: fn([Duration]) -> Bool,
  make: fn() -> Case fails repair.Refusal,
) {
  var best = List<Duration>()
  for run in 0..3 {
    var case = make()
    times = case.salvage(budget)
    best = if run == 0 { times } else { List.filled_by(best.size, n => min(best[n], times[n])) }
    sorted = best.sorted()
    Console.print(
      "{title}: {best.size.with_commas()} steps of {budget} in {times.sum()}, "
        + "99.9% {sorted[best.size * 999 / 1000]}, longest {sorted[best.size - 1]}"
    )

    if is_quick(best) { return }
  }

  fail Failure.too_slow
}

fn is_soon_over(times: [Duration]) -> Bool {
  times.sum() < 5s and times.count(time => time >= 1ms) * 1000 <= times.size
}

fn has_no_pause(times: [Duration]) -> Bool { times.all(time => time <= 1ms) }

// Each doubling of the block size gets a case, with anything from one large file to many small
// ones.
fn try_drawn_cases() {
  var rng = random.new(1)
  for power in 6..14 {
    block_size = (1 << power) + rng.below(1 << power)
    blocks = 100_000_000 / block_size
    count = max(blocks >> rng.below(20), 1)
    text = "r".repeat(blocks / count * block_size - rng.below(block_size))
    title = "{count.with_noun("file", "files")} on blocks of {block_size}"
    try_case(title, 1, has_no_pause, () => receipts_case(block_size, count, text))
  }
}

fn main() {
  try_drawn_cases()
  try_case("4,000,000 receipts", 1, has_no_pause, () => receipts_case(512, 4_000_000, "KES 500"))
  try_case("400,000 runs", 256, is_soon_over, () => scattered_case(400_000))
  for order in Order.all {
    try_case("100 MB, {order}", 256, is_soon_over, () => ledger_case(8, 100, 100_000, order))
    try_case("4 GB, {order}", 256, is_soon_over, () => ledger_case(512, 4000, 1_000_000, order))
  }
}
