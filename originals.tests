import random

test "originals agree with a plain map, however they're put, written to and removed" (seed: u64) {
  var rng = random.new(seed), most = 0
  block_size = 1 + rng.below(9)
  var kept = Originals(block_size), model = Map<Owner, List<u8>>()
  owners = List.filled_by(9, n => Owner { inode: n / 3, position: n % 3 })
  for _ in 0..200 {
    owner = owners[rng.below(owners.size)]
    block = rng.bytes(block_size)
    if rng.chance(0.5) {
      kept.remove(owner)
      model.swap_remove(owner)
    } else if rng.chance(0.6) {
      kept.put(owner, block)
      model[owner] = block
    } else {
      at = rng.below(block_size)
      bytes = block[..rng.below(block_size - at + 1)]
      kept.write(owner, at, bytes)
      if edit model.get(owner) is some(original) { original[at..][..bytes.size].copy_from(bytes) }
    }

    expect kept.is_empty() == model.is_empty()
    for other in owners { expect kept.get(other) == model.get(other) }

    // The room that's kept is used again.
    most = max(most, model.size)
    expect kept.bytes.size == most * block_size
  }
}
