// Whatever damage has done to a volume, it does no more once a check has swapped its tables.

import random { Rng }
import ../repair { Node, Volume }
import ./calls
import ./recount

// Returns the bytes of every file, named or not.
fn contents(volume: Volume) -> Map<Node, List<u8>> {
  (_, files, _) = calls.nodes(volume)
  Map.of(files, file => (file, volume.read_unverified(file)))
}

fn is_refused(volume: Volume, file: Node) -> Bool {
  _ = volume.read(file) catch refusal { return refusal is :overwritten }
  false
}

// Returns a badly damaged volume whose tables have just been swapped.
fn repaired_volume(edit rng: Rng) -> Volume {
  var volume = calls.used_volume(edit rng, 0.3)

  // Losing the whole free map makes files share blocks, with each other and with themselves.
  for block in 0..calls.cramped.block_count {
    if volume.tables.free_map.is_used(block) { volume.damage(:flip_block(u32(block))) }
  }

  for _ in 0..20 { calls.act(edit rng, edit volume, 0.3) }
  volume.start_check()
  while volume.phase() is :scanning { _ = volume.step(9) }
  volume
}

test "after the swap, a call harms no file and changes only the bytes that it's asked to" (
  seed: u64,
) {
  var rng = random.new(seed), volume = repaired_volume(edit rng)
  for _ in 0..60 {
    var expected = contents(volume)
    refused = expected.keys().filter(file => is_refused(volume, file))
    before = recount.recount(volume)
    call = calls.random_call(edit rng, volume)
    if calls.make(edit volume, call) is none {
      if call is :append(file, bytes) { expected[file].extend(bytes) }
      if call is :truncate(file, size) { expected[file].truncate(size) }
    }

    if rng.chance(0.3) { _ = volume.step(1) }
    for file, bytes in contents(volume) {
      expect bytes == (expected.get(file) else [])
      expect refused.has(file) or not is_refused(volume, file)
    }

    after = recount.recount(volume)
    expect after.dead_names <= before.dead_names
    for block, owners in after.owners { expect owners <= max(before.owners[block], 1) }
  }
}

test "after the swap, an append takes just the blocks it needs, and goes in if they're free" (
  seed: u64,
) {
  var rng = random.new(seed), volume = repaired_volume(edit rng)
  block_size = calls.cramped.block_size
  for _ in 0..60 {
    file = rng.choice(calls.nodes(volume).1) else return
    size = rng.below(volume.size(file) + 1)
    volume.truncate(file, size)
    blocks = calls.blocks_of(volume, file)
    owners = recount.recount(volume).owners
    free = owners.count(n => n == 0)

    // It keeps every block but a shared one that it would write to.
    is_moved = blocks.get(size / block_size) is some(block) and owners[block] > 1
    kept = blocks[..blocks.size - Int(is_moved)]
    room = (kept.size + free) * block_size - size
    for added in [1, room, room + 1] {
      if added < 1 { continue }
      var tried = copy volume
      refusal = calls.make(edit tried, :append(file, rng.bytes(added)))
      if added > room {
        expect refusal == :no_space
      } else {
        expect refusal is none and calls.blocks_of(tried, file)[..kept.size] == kept
        expect tried.free_blocks() == (room - added) / block_size
      }
    }
  }
}
