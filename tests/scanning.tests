import random
import ../repair { Volume, root }
import ./calls { cramped }
import ./recount { expect_exact_shadow }

fn is_scanning(volume: Volume) -> Bool {
  volume.phase() is :scanning and not volume.checker.scan.is_complete()
}

test "the shadow tables are exact after every call and every read" (seed: u64) {
  var rng = random.new(seed)
  fault_rate = each(0.0, 0.2)
  var volume = calls.used_volume(edit rng, fault_rate)
  volume.start_check()
  while is_scanning(volume) {
    if rng.chance(0.2) { _ = volume.step(1) } else { calls.act(edit rng, edit volume, fault_rate) }
    expect_exact_shadow(volume)
  }
}

test "a name that keeps dodging the scan, or jumping into its path, is counted once" {
  var volume = Volume(cramped)
  late = volume.create_directory(root, "late")
  early = volume.create_directory(root, "early")
  _ = volume.create_file(late, "other")
  _ = volume.create_file(early, "other")
  var (from, to) = each((early, late), (late, early))
  file = volume.create_file(from, "receipt")
  period = each(1..8)
  volume.start_check()
  while is_scanning(volume) {
    _ = volume.step(period)
    volume.rename(from, "receipt", to, "receipt")
    (from, to) = (to, from)
    expect_exact_shadow(volume)
  }

  expect volume.checker.spare.links[file.index] == 1
}

test "the scan ends even if the volume grows faster than it's read" {
  var volume = Volume(repair.Geometry { inode_count: 1000, block_count: 0, block_size: 1 })
  var reads = 0
  volume.start_check()
  while is_scanning(volume) {
    for n in 0..10 { _ = volume.create_file(root, "{reads}.{n}") }
    reads += volume.step(1).reads
  }

  // One read enters the root, whose names are all new.
  expect reads == 1
  expect_exact_shadow(volume)
}

test "links that are added ahead of the scan, in many directories, don't make a check longer" {
  var volume = Volume(repair.Geometry { inode_count: 52, block_count: 0, block_size: 1 })
  file = volume.create_file(root, "receipt")
  directories = List.filled_by(50, n => volume.create_directory(root, "{n}"))
  links_per_step = each(0, 2, 10, 20)

  // It scans 52 inodes and 51 names, swaps, and compares 52 link counts.
  var links = 0
  volume.start_check()
  for _ in 0..52 + 51 + 1 + 52 {
    for _ in 0..links_per_step {
      volume.link(directories[links % 50], "{links}", file)
      links += 1
    }

    expect volume.is_checking() and volume.step(1).findings.is_empty()
  }

  expect not volume.is_checking() and volume.link_count(file) == 1 + links
}

test "no calls make a scan longer than it would have been without them" (seed: u64) {
  var rng = random.new(seed), volume = calls.used_volume(edit rng, 0.2)
  for _ in 0..3 {
    var reads_left = recount.scan_length(volume)
    volume.start_check()
    while is_scanning(volume) {
      for _ in 0..rng.below(8) { calls.act(edit rng, edit volume, 0.2) }
      reads_left -= volume.step(1).reads
      expect reads_left >= 0
    }

    while volume.is_checking() { _ = volume.step(9) }
  }
}
