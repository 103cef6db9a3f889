// A read mustn't hide work that grows with the volume, such as moving a table that has filled up.
// These tests see that by the memory that a step asks for, which unlike its time is repeatable.

import random { Rng }
import sim
import ../repair { Geometry, Node, Volume, root }
import ./calls { Call }

// This is enough for a word of the free map in which every block has its own finding.
const bytes_per_read = 16 * 1024

fn take_short_step(edit volume: Volume) {
  expect sim.bytes_allocated(() => { _ = volume.step(1) }) <= bytes_per_read
}

test "a step is short however many blocks are shared" {
  words = 200
  var volume = Volume(Geometry { inode_count: 3, block_count: 64 * words, block_size: 1 })
  volume.append(volume.create_file(root, "a"), "a".repeat(64 * words))
  for word in 0..words { volume.damage(:flip_block(u32(64 * word))) }
  volume.damage(:free_blocks(words))
  volume.append(volume.create_file(root, "b"), "b".repeat(words))

  volume.start_check()
  while volume.is_checking() { take_short_step(edit volume) }
}

test "a step is short however many wrong records were changed since the last one" {
  changed = 1024
  var volume = Volume(Geometry { inode_count: changed + 2, block_count: 0, block_size: 1 })
  files = List.filled_by(changed + 1, n => volume.create_file(root, "{n}"))
  for file in files { volume.damage(:link_count(file, 5)) }
  volume.start_check()
  while volume.phase() is :scanning { _ = volume.step(999) }

  for n in 0..changed { volume.link(root, "copy of {n}", files[n]) }
  while volume.is_checking() { take_short_step(edit volume) }
}

// Makes a call on each file, and with `is_faulty` puts a fault of each kind before it.
fn churn(edit rng: Rng, edit volume: Volume, files: [Node], is_faulty: Bool) {
  block_count = volume.tables.free_map.block_count
  for n, file in files {
    if is_faulty and volume.exists(file) {
      volume.damage(:link_count(file, u32(rng.below(4))))
      volume.damage(:flip_block(u32(rng.below(block_count))))
      volume.damage(:free_blocks(rng.below(block_count)))
    }

    call: Call = match rng.below(8) {
      0 => :link(root, "copy of {n}", file)
      1 => :remove(root, "{n}")
      2 => :truncate(file, rng.below(16))
      else => :append(file, rng.bytes(rng.below(16)))
    }

    _ = calls.make(edit volume, call)
  }
}

test "a step is short whatever faults and calls come before it" (seed: u64) {
  var rng = random.new(seed)
  var volume = Volume(Geometry { inode_count: 301, block_count: 300 * 16, block_size: 1 })
  files = List.filled_by(300, n => volume.create_file(root, "{n}"))
  for file in files { volume.append(file, rng.bytes(16)) }
  churn(edit rng, edit volume, files, true)

  volume.start_check()
  while volume.is_checking() {
    if rng.chance(0.005) { churn(edit rng, edit volume, files, rng.chance(0.5)) }
    take_short_step(edit volume)
  }
}
