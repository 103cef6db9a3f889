// Times checks of a large volume, and fails if one reports the wrong things.
// Its argument is the number of receipts.

import random { Rng }
import repair { Geometry, Node, Volume, root }

const budget = 256
const receipts_per_directory = 10_000
const receipt = "KES 500 from 0700000000 to till 123456"

data WrongReport { expected: Int, found: Int }

// Each receipt's name is its number, and `homes` says which directory it's in.
data Store { volume: Volume, directories: List<Node>, homes: List<Node>, rng: Rng }

fn Store.new(receipts: Size) -> Store {
  count = receipts.ceil_div(receipts_per_directory)
  geometry = Geometry {
    inode_count: 1 + count + receipts,
    block_count: 8 * receipts,
    block_size: 8,
  }

  var volume = Volume(geometry)
  directories = List.filled_by(count, n => volume.create_directory(root, "{n}"))
  homes = List.filled_by(receipts, n => directories[n / receipts_per_directory])
  for n, home in homes { volume.append(volume.create_file(home, "{n}"), receipt) }
  Store { volume, directories, homes, rng: random.new(1) }
}

// Replaces a random receipt and moves it, in four calls.
fn Store.churn(edit self) {
  n = @rng.below(@homes.size)
  home = @directories[@rng.below(@directories.size)]
  @volume.remove(@homes[n], "{n}")
  @volume.append(@volume.create_file(root, "draft"), receipt)
  @volume.rename(root, "draft", home, "{n}")
  @homes[n] = home
}

fn Store.time_check(edit self, title: Str, churns_per_step: Size, expected: Int) {
  var times = List<Duration>(), total = 0s, reads = 0, found = 0
  @volume.start_check()
  while @volume.is_checking() {
    start = Clock.monotonic()
    progress = @volume.step(budget)
    time = Clock.monotonic() - start
    times.push(time)
    total += time
    reads += progress.reads
    found += progress.findings.size
    for _ in 0..churns_per_step { @churn() }
  }

  if found != expected { fail WrongReport { expected, found } }
  times.sort()
  Console.print("{title}: {reads.with_commas()} reads in {total}, with {found} findings")
  Console.print(
    "  a step of {budget}: median {times[times.size / 2]}, "
      + "99.9% {times[times.size * 999 / 1000]}, longest {times[times.size - 1]}"
  )
}

fn Store.time_calls(edit self, title: Str) {
  start = Clock.monotonic()
  for _ in 0..250_000 { @churn() }
  Console.print("a million calls {title}: {Clock.monotonic() - start}")
}

pub fn run(receipts: Size) {
  var store = Store(receipts)
  store.time_check("quiet", 0, 0)
  store.time_check("busy", 4, 0)

  faults = min(receipts, 1000)
  for n in 0..faults {
    store.volume.damage(:link_count(store.volume.lookup(store.homes[n], "{n}"), 7))
  }

  store.time_check("damaged", 0, faults)
  store.time_calls("with no check")
  store.volume.start_check()
  _ = store.volume.step(receipts)
  store.time_calls("in mid-scan")

  _ = store.volume.step(2 * receipts)
  store.volume.cancel()
  store.time_calls("after a canceled scan")
  store.time_check("after a canceled scan", 4, 0)
}

fn main() -> u8 {
  receipts = Env.args().first()?.to_int() else 0
  if not 1 <= receipts <= 1 << 29 {
    Log.line("usage: bench RECEIPTS")
    return 2
  }

  run(receipts)
  0
}
