// Salvages a million receipts and a ledger of 100 MB while the tills go on, and fails if that takes
// too many reads, holds them up or leaves any harm.

import repair { Finding, Geometry, Node, Volume, root }

const block_size = 512
const receipts = 1_000_000
const ledger_size = 100_000_000
const harms = 1000
const budget = 256
const geometry = Geometry { inode_count: 1_200_000, block_count: 1_500_000, block_size }

type Failure = too_many_reads | too_slow | wrong_report | wrong_bytes | harm_left

// Each receipt's text depends on its place in `files`, and `lines` is what the ledger was given.
data Store {
  volume: Volume,
  day: Node,
  lost: Node,
  ledger: Node,
  lines: List<u8>,
  files: List<Node> = [],
}

fn receipt_text(n: Int) -> Text { "receipt {n}: KES {n % 9000}" }

fn Store.file_receipt(edit self) {
  n = @files.size
  @files.push(@volume.create_file(@day, "{n}"))
  @volume.append(@files[n], receipt_text(n))
}

// The ledger has the first blocks, and then each receipt has one.
fn Store.new() -> Store {
  var volume = Volume(geometry)
  day = volume.create_directory(root, "day")
  lost = volume.create_directory(root, "lost")
  ledger = volume.create_file(root, "ledger")
  lines = List.filled_by(ledger_size, n => u8(n % 251))
  volume.append(ledger, lines)
  var store = Store { volume, day, lost, ledger, lines }
  for _ in 0..receipts { store.file_receipt() }
  store
}

fn Store.harm(edit self) {
  // With the rest of the map marked used, new receipts have to take the blocks that are flipped.
  ledger_blocks = ledger_size.ceil_div(block_size)
  for block in ledger_blocks + receipts..geometry.block_count { @flip(block) }
  for n in 0..harms {
    @flip(n * (ledger_blocks / harms))
    @flip(ledger_blocks + n * (receipts / harms))
  }

  for _ in 0..2 * harms { @file_receipt() }

  for n in 0..harms {
    dead = @volume.create_file(root, "draft")
    @volume.link(@day, "dead {n}", dead)
    @volume.damage(:link_count(dead, 1))
    @volume.remove(root, "draft")

    orphan = n * (receipts / harms) + 1
    @volume.damage(:link_count(@files[orphan], 2))
    @volume.remove(@day, "{orphan}")
  }

  for block in ledger_blocks + receipts..geometry.block_count { @flip(block) }
}

fn Store.flip(edit self, block: Int) { @volume.damage(:flip_block(u32(block))) }

// The limit that README.md gives. There's a name for each inode but the root, since the dead names
// make up for the orphans.
fn Store.read_limit(self) -> Int {
  inodes = 4 + @files.size
  blocks = @files.size + @lines.size.ceil_div(block_size)
  3 * inodes + (inodes - 1) + blocks + geometry.block_count.ceil_div(64)
}

// Takes a step, and then files a receipt and adds a line to the ledger.
fn Store.step(edit self, edit times: List<Duration>, edit report: List<Finding>) -> Int {
  start = Clock.monotonic()
  progress = @volume.step(budget)
  times.push(Clock.monotonic() - start)
  report.append(progress.findings)

  line = "{receipt_text(@files.size)}\n"
  @file_receipt()
  @volume.append(@ledger, line)
  @lines.extend(line)
  progress.reads
}

fn print_times(title: Str, times: [Duration]) {
  sorted = times.sorted()
  Console.print(
    "{title}: {times.size.with_commas()} steps of {budget} in {times.sum()}, "
      + "median {sorted[times.size / 2]}, 99.9% {sorted[times.size * 999 / 1000]}, "
      + "longest {sorted[times.size - 1]}"
  )
}

fn Store.salvage(edit self) {
  var times = List<Duration>(), report = List<Finding>(), limit = 0, reads = 0
  @volume.start_salvage(@lost)
  while @volume.phase() is not :salvaging {
    limit = @read_limit()
    _ = @step(edit times, edit report)
  }

  checked = times.size
  report.clear()
  while @volume.is_checking() { reads += @step(edit times, edit report) }
  print_times("the check", times[..checked])
  print_times("the last phase", times[checked..])
  Console.print("  {reads.with_commas()} reads, of at most {limit.with_commas()}")

  if reads > limit { fail Failure.too_many_reads }
  if times.count(time => time >= 1ms) * 1000 > times.size { fail Failure.too_slow }
  counts = (
    report.count(found => found is :name_removed(_, _)),
    report.count(found => found is :adopted(_)),
    report.count(found => found is :restored(_)),
  )

  if counts != (harms, harms, harms + 1) or report.size != 3 * harms + 1 {
    fail Failure.wrong_report
  }
}

fn main() {
  var store = Store()
  store.harm()
  store.salvage()

  if store.volume.read(store.ledger) != store.lines { fail Failure.wrong_bytes }
  for n, file in store.files {
    if store.volume.read(file) != receipt_text(n).bytes { fail Failure.wrong_bytes }
  }

  store.volume.start_check()
  while store.volume.is_checking() {
    if not store.volume.step(budget).findings.is_empty() { fail Failure.harm_left }
  }
}
