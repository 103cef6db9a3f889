import random

fn File.blocks(self) -> List<Int> {
  @extents.flat_map(extent => List.filled_by(extent.run.count, n => n + extent.run.first))
}

test "a file's blocks agree with a plain list, however they're added, replaced and taken" (
  seed: u64,
) {
  var rng = random.new(seed), file = empty_file, model = List<Int>()
  for _ in 0..200 {
    // The blocks lie about the end of a word, and often follow on from each other.
    first = rng.between(60, 68)
    position = rng.below(model.size + 1)
    if position == model.size or rng.chance(0.2) {
      count = 1 + rng.below(min(6, 64 - first % 64))
      file.push_run(Run { first: u32(first), count: u8(count) })
      for n in 0..count { model.push(first + n) }
    } else if rng.chance(0.3) {
      taken = file.pop_run(1 + rng.below(4))
      model.truncate(taken.start)
    } else {
      _ = file.replace_block(position, Run { first: u32(first), count: 1 })
      model[position] = first
    }

    expect file.blocks() == model and file.block_count() == model.size
    for at in 0..=model.size { expect file.find_block(at) == model.get(at) }
  }
}

test "a run that moves a block at a time is one run again" {
  var file = empty_file
  file.push_run(Run { first: 0, count: 64 })
  for position in 0..64 {
    _ = file.replace_block(position, Run { first: u32(128 + position), count: 1 })
  }

  expect file.extents == [Extent { start: 0, run: Run { first: 128, count: 64 } }]
}
