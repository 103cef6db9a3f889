// Times a till's appends while another core checks the volume behind a lock, both in a plain loop
// and with a pause after each step. It fails unless the pause helps, and needs two idle cores.

import cores
import repair { Geometry, Node, Volume, root }

const receipts = 3_000_000
const budget = 256

locked port Store = Volume { append, is_checking, start_check, step, truncate }

type Failure = wrong_report | pause_did_not_help

// Returns how long each step took.
fn run_checker(pause: Duration?) -> List<Duration> {
  var times = List<Duration>()
  while Store.is_checking() {
    start = Clock.monotonic()
    progress = Store.step(budget)
    times.push(Clock.monotonic() - start)
    if not progress.findings.is_empty() { fail Failure.wrong_report }
    if pause is some(time) { _ = Timer.sleep(time) }
  }

  times
}

// Returns how long each append took.
fn run_till(receipt: Node) -> List<Duration> {
  var times = List<Duration>()
  while Store.is_checking() {
    _ = Timer.sleep(50us)
    start = Clock.monotonic()
    Store.append(receipt, "KES 500")
    times.push(Clock.monotonic() - start)
    Store.truncate(receipt, 0)
  }

  times
}

fn percentile(times: [Duration], percent: Int) -> Duration {
  times.sorted()[(times.size - 1) * percent / 100]
}

// Returns the time that 99% of the appends were within.
fn time_check(title: Str, receipt: Node, pause: Duration?) -> Duration {
  Store.start_check()
  start = Clock.monotonic()
  times = cores.map([0, 1], job => if job == 0 { run_checker(pause) } else { run_till(receipt) })
  Console.print("{title}: checked in {Clock.monotonic() - start}")
  for job, calls in ["steps", "appends"] {
    Console.print(
      "  {times[job].size.with_commas()} {calls}: median {percentile(times[job], 50)}, "
        + "99% {percentile(times[job], 99)}, longest {percentile(times[job], 100)}"
    )
  }

  percentile(times[1], 99)
}

fn main() {
  var volume = Volume(Geometry { inode_count: receipts + 1, block_count: 64, block_size: 512 })
  for n in 0..receipts { _ = volume.create_file(root, "{n}") }
  receipt = volume.lookup(root, "0")
  with Store = take volume {
    plain = time_check("a plain loop", receipt, none)
    paused = time_check("with pauses", receipt, 20us)
    if paused * 4 > plain { fail Failure.pause_did_not_help }
  }
}
