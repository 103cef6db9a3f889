// A salvage's search for free blocks. It goes through the free map once, a word for each read, and
// hears of the blocks that are freed behind it, so it never has to go back.

import ./free_map { FreeMap, Run }

pub type Space = block(Run) | not_yet | full

pub type Search {
  // How many words it has gone past, and those of them that now have a free block.
  pub readonly passed: Size = 0,
  refilled: Set<Size> = Set(),
}

pub fn Search.new() -> Search { Search {} }

// Reads at most one word of the map. As for an append, the total has to say that there's room too.
pub fn Search.next(edit self, map: FreeMap) -> Space {
  claim if result is :block(run) { run.count == 1 and map.is_free(run.first) }
  claim @passed == old @passed + Int(result is :not_yet)
  claim if result is :not_yet { @passed <= map.used.size }

  if map.free_count <= 0 { return :full }
  if not @refilled.is_empty() { return :block(first_free(map, @refilled.key_at(0))) }
  if @passed >= map.used.size { return :full }
  if map.free_in(@passed) != 0 { return :block(first_free(map, @passed)) }
  @passed += 1
  :not_yet
}

// Call this once a word that it has passed has changed.
pub fn Search.look_again(edit self, map: FreeMap, word: Size) {
  if map.free_in(word) == 0 { @refilled.swap_remove(word) } else { @refilled.add(word) }
}

fn first_free(map: FreeMap, word: Size) -> Run {
  Run { first: free_map.lowest_run(word, map.free_in(word)).first, count: 1 }
}
