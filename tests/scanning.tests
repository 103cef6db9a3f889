import random
import ../repair { Volume, root }
import ./calls { cramped }
import ./recount { expect_exact_shadow }

fn is_scanning(volume: Volume) -> Bool {
  volume.checker.scan is some(scan) and not scan.is_complete()
}

test "the shadow tables are exact after every call and every read" (seed: u64) {
  var rng = random.new(seed)
  fault_rate = each(0.0, 0.2)
  var volume = calls.used_volume(edit rng, fault_rate)
  volume.start_check()
  while is_scanning(volume) {
    if rng.chance(0.2) { _ = volume.step(1) } else { calls.act(edit rng, edit volume, fault_rate) }
    expect_exact_shadow(volume)
  }
}

test "a name that keeps dodging the scan, or jumping into its path, is counted once" {
  var volume = Volume(cramped)
  late = volume.create_directory(root, "late")
  early = volume.create_directory(root, "early")
  _ = volume.create_file(late, "other")
  _ = volume.create_file(early, "other")
  var (from, to) = each((early, late), (late, early))
  file = volume.create_file(from, "receipt")
  period = each(1..8)
  volume.start_check()
  while is_scanning(volume) {
    _ = volume.step(period)
    volume.rename(from, "receipt", to, "receipt")
    (from, to) = (to, from)
    expect_exact_shadow(volume)
  }

  expect volume.checker.spare.links[file.index] == 1
}

test "the scan ends even if the volume grows faster than it's read" {
  var volume = Volume(repair.Geometry { inode_count: 1000, block_count: 0, block_size: 1 })
  var reads = 0
  volume.start_check()
  while is_scanning(volume) {
    for n in 0..10 { _ = volume.create_file(root, "{reads}.{n}") }
    reads += volume.step(1).reads
  }

  // One read enters the root, which by then has ten names.
  expect reads == 11
  expect_exact_shadow(volume)
}
