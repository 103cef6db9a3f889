// A read mustn't hide work that grows with the volume, such as moving a table that has filled up.
// These tests see that by the memory that a step asks for, which unlike its time is repeatable.

import random { Rng }
import sim
import ../repair { Geometry, Node, Run, Volume, root }
import ./calls { Call }

// This is enough for a word of the free map in which every block has its own finding.
const bytes_per_read = 16 * 1024

fn take_short_step(edit volume: Volume) {
  expect sim.bytes_allocated(() => { _ = volume.step(1) }) <= bytes_per_read
}

test "a step is short however many blocks are shared" {
  words = 200
  var volume = Volume(Geometry { inode_count: 3, block_count: 64 * words, block_size: 1 })
  volume.append(volume.create_file(root, "a"), "a".repeat(64 * words))
  for word in 0..words { volume.damage(:flip_block(u32(64 * word))) }
  volume.damage(:free_blocks(words))
  volume.append(volume.create_file(root, "b"), "b".repeat(words))

  volume.start_check()
  while volume.is_checking() { take_short_step(edit volume) }
}

test "a step is short however many wrong records were changed since the last one" {
  changed = 1024
  var volume = Volume(Geometry { inode_count: changed + 2, block_count: 0, block_size: 1 })
  files = List.filled_by(changed + 1, n => volume.create_file(root, "{n}"))
  for file in files { volume.damage(:link_count(file, 5)) }
  volume.start_check()
  while volume.phase() is :scanning { _ = volume.step(999) }

  for n in 0..changed { volume.link(root, "copy of {n}", files[n]) }
  while volume.is_checking() { take_short_step(edit volume) }
}

// Makes a call on each file, and with `is_faulty` puts a fault of each kind before it.
fn churn(edit rng: Rng, edit volume: Volume, files: [Node], is_faulty: Bool) {
  block_count = volume.tables.free_map.block_count
  for n, file in files {
    if is_faulty and volume.exists(file) {
      volume.damage(:link_count(file, u32(rng.below(4))))
      volume.damage(:flip_block(u32(rng.below(block_count))))
      volume.damage(:free_blocks(rng.below(block_count)))
    }

    call: Call = match rng.below(8) {
      0 => :link(root, "copy of {n}", file)
      1 => :remove(root, "{n}")
      2 => :truncate(file, rng.below(16))
      else => :append(file, rng.bytes(rng.below(16)))
    }

    _ = calls.make(edit volume, call)
  }
}

test "a step is short whatever faults and calls come before it" (seed: u64) {
  var rng = random.new(seed)
  var volume = Volume(Geometry { inode_count: 301, block_count: 300 * 16, block_size: 1 })
  files = List.filled_by(300, n => volume.create_file(root, "{n}"))
  for file in files { volume.append(file, rng.bytes(16)) }
  churn(edit rng, edit volume, files, true)

  volume.start_check()
  while volume.is_checking() {
    if rng.chance(0.005) { churn(edit rng, edit volume, files, rng.chance(0.5)) }
    take_short_step(edit volume)
  }
}

test "a salvage's step is short however many copies, dead names and shared blocks there are" {
  count = 2000
  var volume =
    Volume(Geometry { inode_count: 2 * count + 2, block_count: 2 * count, block_size: 16 })
  files = List.filled_by(count, n => volume.create_file(root, "{n}"))
  for file in files { volume.append(file, "KES 500") }
  volume.append(volume.create_file(root, "filler"), "x".repeat(16 * count))
  for n in 0..count { volume.damage(:flip_block(u32(n))) }
  volume.damage(:free_blocks(count))
  for n in 0..count {
    volume.append(volume.create_file(root, "later {n}"), "KES 900")
  }

  volume.remove(root, "filler")
  expect volume.blocks.originals.owners.size == count

  dead = volume.create_file(root, "dead")
  for n in 0..count { volume.link(root, "dead {n}", dead) }
  volume.damage(:link_count(dead, 1))
  volume.remove(root, "dead")

  volume.start_salvage(root)
  while volume.is_checking() { take_short_step(edit volume) }
  expect volume.list(root).size == 2 * count and volume.blocks.originals.is_empty()
}

test "a salvage's search for a free block takes a read for each word that it passes" {
  words = 100
  var volume = Volume(Geometry { inode_count: 4, block_count: 64 * words + 1, block_size: 1 })
  volume.append(volume.create_file(root, "a"), "a")
  volume.damage(:flip_block(0))
  volume.append(volume.create_file(root, "b"), "b".repeat(64 * words))
  volume.start_salvage(root)
  while volume.phase() is not :salvaging { _ = volume.step(99) }

  var reads = 0
  while volume.free_blocks() > 0 { reads += volume.step(1).reads }
  expect reads > words
}

test "a salvage's step ends early once it has shifted many of a scattered file's runs" {
  runs = 4000
  var volume = Volume(Geometry { inode_count: 4, block_count: 6 * runs, block_size: 1 })
  a = volume.create_file(root, "a")
  b = volume.create_file(root, "b")
  for _ in 0..runs {
    volume.append(a, "aa")
    volume.append(b, "b")
  }

  // Once the rest has filled up, b takes the first block of each of a's runs.
  volume.append(volume.create_file(root, "filler"), "x".repeat(3 * runs))
  for run in 0..runs { volume.damage(:flip_block(u32(3 * run))) }
  volume.damage(:free_blocks(runs))
  volume.append(b, "b".repeat(runs))
  volume.remove(root, "filler")

  volume.start_salvage(root)
  var twin = copy volume.inodes.file(a), moves = 0, long_steps = 0
  while moves < runs {
    expect volume.is_checking()
    _ = volume.step(10)

    // The same moves on a twin of the file tell what each one shifted.
    var shifted = 0
    while volume.inodes.file(a).find_block(2 * moves) != twin.find_block(2 * moves) {
      expect shifted < 10 * 256
      shifted += twin.replace_block(2 * moves, Run { first: u32(3 * runs + moves), count: 1 })
      moves += 1
    }

    if shifted >= 10 * 256 { long_steps += 1 }
  }

  expect twin == volume.inodes.file(a) and long_steps > 0
}
