import random { Rng }
import ./tests/calls

fn small_volume() -> Volume {
  Volume(Geometry { inode_count: 6, block_count: 8, block_size: 4 })
}

test "a file lasts until its last name is removed" {
  var volume = small_volume()
  day = volume.create_directory(root, "day")
  file = volume.create_file(root, "a")
  volume.link(day, "b", file)
  expect volume.link_count(file) == 2 and volume.list(day) == [("b", file)]
  volume.remove(root, "a")
  expect volume.link_count(file) == 1 and volume.lookup(day, "b") == file
  volume.remove(day, "b")
  expect volume.link_count(file) fails :gone
}

test "a file that's gone isn't mistaken for the one that takes its inode" {
  var volume = small_volume()
  first = volume.create_file(root, "a")
  volume.remove(root, "a")
  second = volume.create_file(root, "a")
  expect second.index == first.index and second != first
  expect volume.link(root, "b", first) fails :gone
}

test "calls on names are refused for their own reasons" {
  var volume = small_volume()
  day = volume.create_directory(root, "day")
  file = volume.create_file(day, "a")
  expect volume.create_file(day, "a") fails :name_taken
  expect volume.create_file(file, "b") fails :not_a_directory
  expect volume.link(root, "b", day) fails :not_a_file
  expect volume.remove(root, "day") fails :not_empty
  expect volume.remove(root, "night") fails :no_such_name
  for name in ["b", "c", "d"] { _ = volume.create_file(day, name) }
  expect volume.create_directory(day, "e") fails :no_inodes
}

test "a file reads back what was appended, across blocks that aren't next to each other" {
  var volume = small_volume()
  a = volume.create_file(root, "a")
  b = volume.create_file(root, "b")
  volume.append(a, "KES 5")
  volume.append(b, "KES 70")
  volume.append(a, "00 to Wanjiru")
  expect volume.read(a) == "KES 500 to Wanjiru".bytes and volume.read(b) == "KES 70".bytes
  expect volume.free_blocks() == 1

  volume.truncate(a, 7)
  volume.append(a, "0")
  expect volume.read(a) == "KES 5000".bytes and volume.free_blocks() == 4
  volume.remove(root, "b")
  expect volume.free_blocks() == 6
}

test "an append that doesn't fit changes nothing" {
  var volume = small_volume()
  file = volume.create_file(root, "a")
  volume.append(file, "abc")
  expect volume.append(file, "x".repeat(30)) fails :no_space
  expect volume.truncate(file, 4) fails :past_end
  expect volume.read(file) == "abc".bytes and volume.free_blocks() == 7
  volume.append(file, "x".repeat(29))
  expect volume.free_blocks() == 0
}

test "a volume with no blocks holds empty files" {
  var volume = Volume(Geometry { inode_count: 2, block_count: 0, block_size: 1 })
  file = volume.create_file(root, "a")
  volume.append(file, "")
  expect volume.append(file, "x") fails :no_space
  expect volume.read(file).is_empty()
}

test "a rename moves a name, and frees the file that it replaces" {
  var volume = small_volume()
  day = volume.create_directory(root, "day")
  draft = volume.create_file(root, "draft")
  previous = volume.create_file(day, "total")
  volume.append(previous, "KES 1")
  volume.rename(root, "draft", day, "total")
  expect volume.list(root) == [("day", day)] and volume.list(day) == [("total", draft)]
  expect volume.link_count(draft) == 1 and volume.free_blocks() == 8
  expect volume.read(previous) fails :gone
}

test "a directory can't be moved below itself, even after other moves" {
  var volume = small_volume()
  a = volume.create_directory(root, "a")
  b = volume.create_directory(root, "b")
  expect volume.rename(root, "a", a, "a") fails :into_itself
  volume.rename(root, "b", a, "b")
  expect volume.rename(root, "a", b, "a") fails :into_itself
  volume.rename(a, "b", root, "b")
  volume.rename(root, "a", b, "a")
  expect volume.lookup(b, "a") == a
}

test "a count that's too low leaves a dead name, which never leads to another file" {
  var volume = small_volume()
  file = volume.create_file(root, "a")
  volume.link(root, "b", file)
  volume.damage(:link_count(file, 1))
  volume.remove(root, "a")
  other = volume.create_file(root, "c")
  expect other.index == file.index
  expect volume.lookup(root, "b") fails :gone
  expect volume.rename(root, "b", root, "c") fails :gone
  volume.remove(root, "b")
  expect volume.link_count(other) == 1 and volume.list(root) == [("c", other)]
}

test "a count that's too high leaves an orphan, which can be discarded once it's 0" {
  var volume = small_volume()
  file = volume.create_file(root, "a")
  volume.append(file, "KES 500")
  volume.damage(:link_count(file, 2))
  volume.remove(root, "a")
  expect volume.read(file) == "KES 500".bytes
  expect volume.discard(file) fails :still_linked
  volume.damage(:link_count(file, 0))
  volume.discard(file)
  expect not volume.exists(file) and volume.free_blocks() == 8
}

test "a file whose count has gone negative is kept, since it may still have names" {
  var volume = small_volume()
  file = volume.create_file(root, "a")
  volume.link(root, "b", file)
  volume.damage(:link_count(file, 0))
  volume.remove(root, "a")
  expect volume.discard(file) fails :still_linked
  expect check(edit volume) == ["inode 1: link count was -1, now 1"]
  expect volume.lookup(root, "b") == file
}

test "a block that's wrongly marked free is overwritten" {
  var volume = small_volume()
  file = volume.create_file(root, "a")
  volume.append(file, "KES 500")
  volume.damage(:flip_block(1))
  volume.append(volume.create_file(root, "b"), "9")
  expect volume.read_unverified(file) == "KES 900".bytes
  expect volume.read(file) fails :overwritten
}

test "an append is refused whole if either the total or the bits are short" {
  var volume = small_volume()
  file = volume.create_file(root, "a")
  volume.damage(each(Damage.free_blocks(7), :flip_block(3)))
  before = volume
  expect volume.append(file, "x".repeat(32)) fails :no_space
  expect volume.inodes == before.inodes and volume.blocks == before.blocks
  expect volume.tables == before.tables and volume.search_from == before.search_from
}

fn finish_check(edit volume: Volume) -> List<Text> {
  var report = List<Text>()
  while volume.is_checking() {
    report.append(volume.step(3).findings.map(found => "{found}"))
  }

  report
}

fn check(edit volume: Volume) -> List<Text> {
  volume.start_check()
  finish_check(edit volume)
}

test "wrong records are reported once and corrected" {
  var volume = small_volume()
  file = volume.create_file(root, "a")
  volume.append(file, "KES 500")
  healthy = volume.tables
  for block in [1, 2, 3] { volume.damage(:flip_block(u32(block))) }
  volume.damage(:link_count(file, 0))
  volume.damage(:free_blocks(1))
  expect check(edit volume) == [
    "free total: was 1, now 6",
    "block 1: in use but marked free, now marked used",
    "blocks 2 to 3: unused but marked used, now free",
    "inode 1: link count was 0, now 1",
  ]

  expect volume.tables == healthy and check(edit volume).is_empty()
}

test "an orphan is kept, and reported until it's given a name or discarded" {
  var volume = small_volume()
  file = volume.create_file(root, "a")
  volume.append(file, "KES 500")
  volume.damage(:link_count(file, 2))
  volume.remove(root, "a")
  orphan = "inode 1: has no name, so link it or discard it"
  expect check(edit volume) == ["inode 1: link count was 1, now 0", orphan]
  expect check(edit volume) == [orphan] and volume.read(file) == "KES 500".bytes
  if each(true, false) { volume.link(root, "found", file) } else { volume.discard(file) }
  expect check(edit volume).is_empty()
}

test "after a check, a shared block stays used until both of its files are gone" {
  var volume = small_volume()
  volume.append(volume.create_file(root, "a"), "KES")
  volume.damage(:flip_block(0))
  volume.append(volume.create_file(root, "b"), "USD")
  expect check(edit volume)
    == ["free total: was 6, now 7", "block 0: given out more than once, so data was overwritten"]

  volume.remove(root, "a")
  expect volume.free_blocks() == 7 and check(edit volume).is_empty()
}

test "after a check, an append doesn't overwrite a file that shares its last block" {
  var volume = Volume(Geometry { inode_count: 3, block_count: 2, block_size: 8 })
  a = volume.create_file(root, "a")
  b = volume.create_file(root, "b")
  volume.append(a, "KES ")
  volume.damage(:flip_block(0))
  volume.append(b, "KES 500")
  _ = check(edit volume)
  volume.append(a, "9")
  expect volume.read(b).utf8() == "KES 500" and volume.read(a).utf8() == "KES 9"
}

test "an append to a shared block is refused until there's a block to move to" {
  var volume = Volume(Geometry { inode_count: 4, block_count: 2, block_size: 8 })
  a = volume.create_file(root, "a")
  volume.append(a, "KES ")
  volume.damage(:flip_block(0))
  volume.append(volume.create_file(root, "b"), "KES ")
  _ = check(edit volume)
  volume.append(volume.create_file(root, "c"), "x")
  volume.append(a, "")
  expect volume.append(a, "9") fails :no_space

  volume.remove(root, "c")
  volume.append(a, "9")
  expect volume.free_blocks() == 0 and check(edit volume).is_empty()
}

test "a name that dies after it was scanned is reported" {
  var volume = small_volume()
  day = volume.create_directory(root, "day")
  file = volume.create_file(root, "a")
  volume.link(day, "b", file)
  volume.damage(:link_count(file, 1))
  volume.start_check()
  _ = volume.step(each(1..=6))
  volume.remove(root, "a")
  expect finish_check(edit volume) == ["1 name left behind by a freed file"]
  volume.remove(day, "b")
  expect check(edit volume).is_empty()
}

test "only one check runs at a time, and a step without one does nothing" {
  var volume = small_volume()
  expect volume.step(9) == Progress { reads: 0, findings: [] }
  volume.start_check()
  while volume.is_checking() {
    expect volume.start_check() fails :check_running
    _ = volume.step(1)
  }
}

test "an orphan that's discarded just after the swap is still in the report" {
  var volume = small_volume()
  file = volume.create_file(root, "a")
  volume.damage(:link_count(file, 2))
  volume.remove(root, "a")
  volume.start_check()
  while volume.phase() is :scanning { _ = volume.step(1) }
  volume.discard(file)
  findings = volume.step(9).findings
  expect findings == [:link_count(file, Mismatch { recorded: 1, actual: 0 }), :orphan(file)]
  expect findings.map(found => found.is_corrected()) == [true, false]
  expect volume.discard(file) fails :gone
  expect volume.damage(:link_count(file, 1)) fails :gone
}

test "a node that only a copy of the volume has is gone, so its vacant inode can't be damaged" {
  var volume = small_volume()
  _ = volume.create_file(root, "a")
  volume.remove(root, "a")
  var twin = copy volume
  stranger = twin.create_file(root, "b")
  expect not volume.exists(stranger)
  expect volume.damage(:link_count(stranger, 3)) fails :gone
}

// Returns the same volume, as it would be if no check or salvage had ever been started on it.
fn with_no_past(volume: Volume) -> Volume {
  inode_count = volume.inodes.capacity
  Volume {
    ..volume,
    checker: Checker.new(volume.inodes, inode_count, volume.tables.free_map.block_count),
    salvage: Salvage.new(inode_count),
  }
}

fn expect_same_contents(a: Volume, b: Volume) {
  expect a.inodes == b.inodes and a.blocks == b.blocks and a.tables == b.tables
}

// Makes the same calls, and now and then the same fault, on both.
fn act_on_both(edit rng: Rng, edit volume: Volume, edit twin: Volume) {
  for _ in 0..rng.below(4) {
    if rng.chance(0.2) {
      fault = calls.random_damage(edit rng, volume)
      volume.damage(fault)
      twin.damage(fault)
    }

    call = calls.random_call(edit rng, volume)
    expect calls.make(edit volume, call) == calls.make(edit twin, call)
  }
}

test "a check or a salvage goes the same way whatever was canceled before it" (seed: u64) {
  var rng = random.new(seed), volume = calls.used_volume(edit rng, 0.3)
  for _ in 0..12 {
    var twin = with_no_past(volume)
    for _ in 0..rng.below(8) { act_on_both(edit rng, edit volume, edit twin) }
    if rng.chance(0.3) {
      volume.start_check()
      twin.start_check()
    } else {
      volume.start_salvage(root)
      twin.start_salvage(root)
    }

    // One that's to be canceled while :idle runs to its end. The twin is never canceled.
    phase = Phase.all[rng.below(Phase.all.size)]
    var is_canceled = false
    while volume.is_checking() {
      act_on_both(edit rng, edit volume, edit twin)
      expect volume.phase() == twin.phase()
      if volume.phase() == phase and rng.chance(0.15) {
        volume.cancel()
        is_canceled = true
        expect volume.phase() == if phase is :reporting { Phase.reporting } else { Phase.idle }
      }

      budget = rng.between(1, 4)
      if volume.is_checking() { expect volume.step(budget) == twin.step(budget) }
      expect_same_contents(volume, twin)
      expect not (is_canceled and volume.phase() is :salvaging)
    }

    expect is_canceled or not twin.is_checking()
    if rng.chance(0.5) { volume.cancel() }
    expect_same_contents(volume, twin)
  }
}
