// A read mustn't hide work that grows with the volume, such as moving a table that has filled up.
// These tests see that by the memory that a step asks for, which unlike its time is repeatable.

import sim
import ../repair { Geometry, Volume, root }

// This is enough for a word of the free map in which every block has its own finding.
const bytes_per_read = 16 * 1024

fn take_short_step(edit volume: Volume) {
  expect sim.bytes_allocated(() => { _ = volume.step(1) }) <= bytes_per_read
}

test "a step is short however many blocks are shared" {
  words = 200
  var volume = Volume(Geometry { inode_count: 3, block_count: 64 * words, block_size: 1 })
  volume.append(volume.create_file(root, "a"), "a".repeat(64 * words))
  for word in 0..words { volume.damage(:flip_block(u32(64 * word))) }
  volume.damage(:free_blocks(words))
  volume.append(volume.create_file(root, "b"), "b".repeat(words))

  volume.start_check()
  while volume.is_checking() { take_short_step(edit volume) }
}

test "a step is short however many wrong records were changed since the last one" {
  changed = 1024
  var volume = Volume(Geometry { inode_count: changed + 2, block_count: 0, block_size: 1 })
  files = List.filled_by(changed + 1, n => volume.create_file(root, "{n}"))
  for file in files { volume.damage(:link_count(file, 5)) }
  volume.start_check()
  while volume.phase() is :scanning { _ = volume.step(999) }

  for n in 0..changed { volume.link(root, "copy of {n}", files[n]) }
  while volume.is_checking() { take_short_step(edit volume) }
}
