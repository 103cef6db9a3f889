// Holds every read to a ledger of what was written, among any calls, faults and steps.

import random { Rng }
import ../repair { Geometry, Node, Volume, root }
import ./calls { Call }

// What was written to a file, and for each of its blocks, whether another owner has written there.
data Entry { bytes: List<u8> = [], written_over: List<Bool> = [] }
data Ledger { block_size: Size, entries: Map<Node, Entry> = Map() }

// Notes a call that the volume has just accepted.
fn Ledger.note(edit self, volume: Volume, call: Call) {
  @entries.retain((file, _) => volume.exists(file))
  for file in calls.nodes(volume).1 { _ = @entries.get_or_insert(file, Entry {}) }
  if call is :truncate(file, size) {
    @entries[file].bytes.truncate(size)
    @entries[file].written_over.truncate(size.ceil_div(@block_size))
  }

  if call is :append(file, bytes) and not bytes.is_empty() {
    blocks = calls.blocks_of(volume, file)
    first = @entries[file].bytes.size / @block_size
    @entries[file].bytes.extend(bytes)
    @entries[file].written_over.grow_to(blocks.size, false)
    for position in first..blocks.size { @note_write(volume, file, position, blocks[position]) }
  }
}

fn Ledger.note_write(edit self, volume: Volume, writer: Node, position: Size, block: Size) {
  for file in @entries.keys() {
    for at, other in calls.blocks_of(volume, file) {
      if other == block and (file, at) != (writer, position) {
        @entries[file].written_over[at] = true
      }
    }
  }
}

fn Entry.expect_of(self, volume: Volume, file: Node) {
  bytes = volume.read(file) catch :overwritten {
    expect @written_over.has(true) and volume.read_unverified(file) != @bytes
    return
  }

  expect bytes == @bytes
}

// An original is kept only for a file that was written over, and only while it has the block.
fn Ledger.expect_no_leak(self, volume: Volume) {
  for owner in volume.blocks.originals.owners {
    file = volume.inodes.node_at(owner.inode)
    expect volume.inodes.find_block(owner) is not none and @entries[file].written_over.has(true)
  }
}

// Most calls change a file by a few bytes. Most bytes are 0, so an overwrite may change nothing.
pub fn draw_call(edit rng: Rng, volume: Volume) -> Call {
  file = rng.choice(calls.nodes(volume).1) else return :create_file(root, "n0")
  match rng.below(8) {
    0..=3 => :append(file, List.filled_by(rng.below(10), _ => u8(rng.below(4) / 3)))
    4..=5 => :truncate(file, rng.below(volume.size(file) + 1))
    else => calls.random_call(edit rng, volume)
  }
}

test "a read gives what was written, unless another owner wrote over it" (seed: u64) {
  var rng = random.new(seed), ledger = Ledger { block_size: 1 + rng.below(6) }
  block_count = if rng.chance(0.2) { 70 } else { 1 + rng.below(12) }
  var volume = Volume(Geometry { inode_count: 6, block_count, block_size: ledger.block_size })
  for n in 0..3 { _ = volume.create_file(root, "n{n}") }

  for _ in 0..400 {
    if rng.chance(0.1) { volume.damage(calls.random_damage(edit rng, volume)) }
    block = rng.below(block_count)
    if rng.chance(0.5) and volume.tables.free_map.is_used(block) {
      volume.damage(:flip_block(u32(block)))
    }

    if not volume.is_checking() { volume.start_check() }
    if rng.chance(0.5) { _ = volume.step(9) }

    call = draw_call(edit rng, volume)
    if calls.make(edit volume, call) is none { ledger.note(volume, call) }
    for file, entry in ledger.entries { entry.expect_of(volume, file) }
    ledger.expect_no_leak(volume)
  }
}
