import random

fn File.blocks(self) -> List<Int> {
  runs = List.filled_by(@extents.size(), slot => @extents.at(slot).run)
  runs.flat_map(run => List.filled_by(run.count, n => n + run.first))
}

test "a file's blocks agree with a plain list, however they're added, replaced and taken" (
  seed: u64,
) {
  var rng = random.new(seed), file = empty_file, model = List<Int>()
  for _ in 0..200 {
    // The blocks lie about the end of a word, and often follow on from each other.
    first = rng.between(60, 68)
    position = rng.below(model.size + 1)
    if position == model.size or rng.chance(0.2) {
      count = 1 + rng.below(min(6, 64 - first % 64))
      file.push_run(Run { first: u32(first), count: u8(count) })
      for n in 0..count { model.push(first + n) }
    } else if rng.chance(0.3) {
      taken = file.pop_run(1 + rng.below(4))
      model.truncate(taken.start)
    } else {
      _ = file.replace_block(position, Run { first: u32(first), count: 1 })
      model[position] = first
    }

    expect file.blocks() == model and file.block_count() == model.size
    for at in 0..=model.size { expect file.find_block(at) == model.get(at) }
  }
}

test "a run that moves a block at a time is one run again" {
  var file = empty_file
  file.push_run(Run { first: 0, count: 64 })
  for position in 0..64 {
    _ = file.replace_block(position, Run { first: u32(128 + position), count: 1 })
  }

  expect file.extents.size() == 1
  expect file.extents.at(0) == Extent { start: 0, run: Run { first: 128, count: 64 } }
}

// Returns a run that doesn't follow on from any other that's drawn.
fn draw_run(edit rng: random.Rng, longest: Int) -> Run {
  Run { first: u32(64 * rng.below(1000)), count: u8(1 + rng.below(longest)) }
}

test "going through a file and moving any of its blocks shifts only a few runs for each block" (
  seed: u64,
) {
  var rng = random.new(seed), file = empty_file, free = 0, shifted = 0
  (blocks, longest) = (2000, 1 << rng.below(7))
  while file.block_count() < blocks { file.push_run(draw_run(edit rng, longest)) }

  var model = file.blocks()
  (harm_odds, edit_odds, free_step) = (1 << rng.below(5), 1 << rng.below(12), 1 + rng.below(2))
  for position in 0..blocks {
    // A till cuts the file back by a little, or to where the salvage is, and then adds to it.
    if rng.below(edit_odds) == 0 {
      kept = if rng.chance(0.005) { position } else { blocks - rng.below(8) }
      while file.block_count() > kept { model.truncate(file.pop_run(64).start) }
      while file.block_count() < blocks {
        run = draw_run(edit rng, longest)
        file.push_run(run)
        for block in Int(run.first)..run.end() { model.push(block) }
      }
    }

    if rng.below(harm_odds) == 0 {
      shifted += file.replace_block(position, Run { first: u32(free), count: 1 })
      model[position] = free
      free += free_step
    }
  }

  expect file.blocks() == model
  expect shifted <= 20 * blocks
}
