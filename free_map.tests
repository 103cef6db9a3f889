fn run(first: u32, count: u8) -> Run { Run { first, count } }

test "a run's mask has just its own bits, and reads back as that run" {
  for first in 64..128 {
    for count in 1..=128 - first {
      blocks = run(u32(first), u8(count))
      for bit in 0..64 {
        expect (((blocks.mask() >> bit) & 1) == 1) == (first <= 64 + bit < first + count)
      }

      expect lowest_run(blocks.word(), blocks.mask()) == blocks
    }
  }
}

test "the search for space skips used blocks, wraps around and stops at the last block" {
  var map = FreeMap.new(70)
  map.add(run(2, 60))
  expect map.find_space(9, 1) == [run(64, 6), run(0, 2), run(62, 1)]
  expect map.find_space(11, 1) is none

  map.free_count = 70
  expect map.find_space(11, 1) is none
}

test "a block with two owners is freed by the second to let go" {
  var map = FreeMap.new(8)
  map.add(run(0, 3))
  map.add(run(2, 2))
  expect map.shared_in(0) == 0b0100 and map.free_count == 4
  map.remove(run(0, 3))
  expect map.used == [0b1100] and map.shared_in(0) == 0
  map.remove(run(2, 2))
  expect map.used == [0] and map.free_count == 8 and map.extra_owners[0] is none
}

test "clearing a word frees its blocks, even shared ones, and no others" {
  var map = FreeMap.new(128)
  for added in [run(0, 3), run(2, 2), run(64, 1)] { map.add(added) }
  map.clear_word(0)
  expect map.used == [0, 1] and map.shared_in(0) == 0 and map.free_count == 127
}

type Step = add(u8, u8) | remove(u8)

test "the map agrees with a plain list of the runs that are held" (steps: List<Step>) {
  var map = FreeMap.new(128), held = List<Run>()
  for step in steps {
    match step {
      :add(at, size) => {
        added = run(at % 128, 1 + size % (64 - at % 64))
        map.add(added)
        held.push(added)
      }
      :remove(pick) => if held.size > 0 { map.remove(held.swap_remove(Int(pick) % held.size)) }
    }
  }

  owners = List.filled_by(128, block => held.count(r => r.first <= block < Int(r.first) + r.count))
  expect map.free_count == owners.count(n => n == 0)
  for block, n in owners {
    expect map.is_used(block) == (n > 0)
    expect (((map.shared_in(block / 64) >> (block % 64)) & 1) == 1) == (n > 1)
  }
}
