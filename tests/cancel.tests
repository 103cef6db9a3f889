// What `cancel` does in each phase.

import ../repair { Finding, Mismatch, Progress, Volume, root }
import ./calls
import ./recount
import ./salvage { clash, make_orphan, new_volume, step_to }

// Takes the remaining steps, none of which may be of a salvage's last phase.
fn finish_report(edit volume: Volume) -> List<Finding> {
  var report = List<Finding>()
  while volume.is_checking() {
    expect volume.phase() is not :salvaging
    report.append(volume.step(1).findings)
  }

  report
}

fn expect_ended(edit volume: Volume) {
  expect volume.phase() is :idle and not volume.is_checking()
  expect volume.step(1) == Progress { reads: 0, findings: [] }
}

test "canceling with nothing running has no effect on a later check" {
  var (volume, _, a, _) = new_volume()
  volume.cancel()
  expect_ended(edit volume)
  volume.damage(:link_count(a, 3))
  volume.start_check()
  expect finish_report(edit volume) == [:link_count(a, Mismatch { recorded: 3, actual: 1 })]
}

test "a canceled scan corrects nothing, and a salvage can start straight away" {
  var (volume, lost, a, _) = new_volume()
  volume.damage(:link_count(a, 3))
  volume.start_check()
  for _ in 0..2 { _ = volume.step(1) }
  for _ in 0..2 { volume.cancel() }
  expect_ended(edit volume)
  expect volume.link_count(a) == 3
  volume.start_salvage(lost)
  expect volume.phase() is :scanning
}

test "a check counts nothing that a canceled scan counted, whether it's still there or gone" {
  var (volume, lost, a, b) = new_volume(block_count: 200)
  volume.append(a, "x".repeat(8 * 150))
  volume.append(b, "KES 900")
  volume.link(lost, "copy", b)
  volume.start_salvage(lost)
  for _ in 0..each(0..=recount.scan_length(volume)) { _ = volume.step(1) }
  volume.cancel()

  // The next scan has no reason to visit the words that were a's alone.
  is_removed_first = each(true, false)
  if is_removed_first { volume.remove(root, "a") }
  volume.start_check()
  if not is_removed_first { volume.remove(root, "a") }
  expect finish_report(edit volume).is_empty()
  expect volume.free_blocks() == 199 and volume.link_count(b) == 2
  recount.recount(volume).expect_in(volume.tables)
}

test "what grew ahead of a canceled scan is read by the next" {
  var (volume, lost, a, _) = new_volume()
  volume.start_check()
  volume.link(lost, "copy", a)
  volume.append(a, "KES 500")
  volume.cancel()
  volume.start_check()
  expect finish_report(edit volume).is_empty()
}

test "a canceled check's report goes on to its end" {
  var (volume, _, a, _) = new_volume()
  volume.damage(:link_count(a, 3))
  volume.start_check()
  step_to(edit volume, :reporting)
  volume.cancel()
  expect volume.phase() is :reporting
  expect volume.start_check() fails :check_running
  expect finish_report(edit volume) == [:link_count(a, Mismatch { recorded: 3, actual: 1 })]
}

test "a salvage that's canceled during its report has no last phase" {
  var (volume, lost, _, b) = new_volume()
  volume.append(b, "KES 900")
  make_orphan(edit volume, "b")
  volume.start_salvage(lost)
  step_to(edit volume, :reporting)
  volume.cancel()
  expect finish_report(edit volume)
    == [:link_count(b, Mismatch { recorded: 1, actual: 0 }), :orphan(b)]
  expect_ended(edit volume)
  expect volume.list(lost).is_empty() and volume.read(b).utf8() == "KES 900"
}

test "a canceled salvage keeps the orphan that it has adopted, and leaves the other" {
  var (volume, lost, a, b) = new_volume()
  for name in ["a", "b"] { make_orphan(edit volume, name) }
  volume.start_salvage(lost)
  while not volume.step(1).findings.has(:adopted(a)) { expect volume.is_checking() }
  volume.cancel()
  expect_ended(edit volume)
  expect volume.list(lost) == [("inode 2", a)] and volume.link_count(b) == 0
  volume.link(root, "kept", b)
}

test "a salvage that's canceled as its last phase begins leaves an overwritten receipt" {
  var (volume, lost, a, b) = clash()
  volume.start_salvage(lost)
  step_to(edit volume, :salvaging)
  volume.cancel()
  expect_ended(edit volume)
  expect volume.read(a) fails :overwritten
  expect volume.read(b).utf8() == "KES 900" and volume.free_blocks() == 3
}

test "a file that a canceled salvage was partway through is left to the next" {
  var (volume, lost, a, b) = new_volume()
  volume.append(a, "KES 100;KES 200;")
  for block in 0..2 { volume.damage(:flip_block(u32(block))) }
  volume.append(b, "KES 800;KES 900;")
  put_back = each("KES 100;KES 900;", "KES 100;KES 200;")
  volume.start_salvage(lost)
  while volume.read_unverified(a).utf8() != put_back {
    expect volume.is_checking() and not volume.step(1).findings.has(:restored(a))
  }

  volume.cancel()
  expect_ended(edit volume)
  expect volume.read_unverified(a).utf8() == put_back
  is_whole = put_back == "KES 100;KES 200;"
  if not is_whole { expect volume.read(a) fails :overwritten }

  var report = List<Finding>()
  volume.start_salvage(lost)
  while volume.is_checking() { report.append(volume.step(1).findings) }
  expect report.has(:restored(a)) == not is_whole
  expect volume.read(a).utf8() == "KES 100;KES 200;" and volume.read(b).utf8() == "KES 800;KES 900;"
}

test "a salvage searches the whole free map, however far a canceled one had got" {
  var (volume, lost, a, _) = clash(block_count: 200)
  filler = volume.create_file(root, "filler")
  volume.append(filler, "x".repeat(8 * 198))
  volume.start_salvage(lost)
  while volume.salvage.search.passed < 2 { _ = volume.step(1) }
  volume.cancel()

  volume.truncate(filler, 0)
  volume.start_salvage(lost)
  while volume.is_checking() { _ = volume.step(1) }
  expect calls.blocks_of(volume, a) == [1]
}
