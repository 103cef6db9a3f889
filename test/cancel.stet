// Cancels each phase on a million receipts, or as many as its argument says, and fails if that's
// slower than on ten. The work mustn't just be put off, so the time includes starting again and
// the next step.

import repair { Geometry, Phase, Volume, root }

// This allows for cold caches. Clearing a table of a million link counts takes far longer.
const slack = 20us

type Failure = too_slow | wrong_report

fn new_volume(receipts: Size) -> Volume {
  geometry = Geometry { inode_count: receipts + 1, block_count: 8 * receipts, block_size: 8 }
  var volume = Volume(geometry)
  for n in 0..receipts {
    volume.append(volume.create_file(root, "{n}"), "KES 500 from 0700000000 to till 123456")
  }

  volume
}

fn take_step(edit volume: Volume, budget: Size) {
  if not volume.step(budget).findings.is_empty() { fail Failure.wrong_report }
}

// Cancels after this many reads of a phase.
fn time_cancel(edit volume: Volume, phase: Phase, reads: Size) -> Duration {
  volume.start_salvage(root)
  while volume.phase() != phase { take_step(edit volume, 1) }
  take_step(edit volume, reads)

  start = Clock.monotonic()
  volume.cancel()
  if phase is not :reporting { volume.start_check() }
  take_step(edit volume, 1)
  time = Clock.monotonic() - start

  while volume.is_checking() { take_step(edit volume, 256) }
  time
}

// The best of a few rounds leaves out whatever else the machine was doing.
fn best_time(edit volume: Volume, phase: Phase, receipts: Size) -> Duration {
  // A scan is canceled near its end, when it has the most to leave behind.
  reads = if phase is :scanning { 3 * receipts } else { receipts / 2 }
  var best = 1h
  for _ in 0..3 { best = min(best, time_cancel(edit volume, phase, reads)) }
  best
}

fn main() {
  receipts = Env.args().first()?.to_int() else 1_000_000
  var small = new_volume(10), large = new_volume(receipts)
  for phase in [Phase.scanning, :reporting, :salvaging] {
    on_small = best_time(edit small, phase, 10)
    on_large = best_time(edit large, phase, receipts)
    Console.print(
      "canceling while {phase}: {on_small.micros()} us on 10 receipts, "
        + "{on_large.micros()} us on {receipts.with_commas()}"
    )

    if on_large > on_small + slack { fail Failure.too_slow }
  }
}
