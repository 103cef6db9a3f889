// The free-space records: a bit for each block, and a total of the free ones.

part proofs/free_map

pub const word_bits = 64

// A run stores a block's number in 32 bits.
pub type BlockCount = Int where 0 <= it <= 1 << 32

// Consecutive blocks. A run stays inside one word of the map, so it takes one access to mark.
pub data Run { first: u32, count: u8 }
  where count >= 1 and Int(first) % word_bits + count <= word_bits

internal fn Run.word(self) -> Size { Int(@first) / word_bits }

pub fn Run.end(self) -> Size { Int(@first) + @count }

// Returns the run that the two make, if they make one.
internal fn Run.joined(self, next: Run) -> Run? {
  if @word() != next.word() or @end() != next.first { return none }
  Run { first: @first, count: @count + next.count }
}

internal spec fn Run.has(self, block: Int) -> Bool { @first <= block < @first + @count }

// Returns the run's bits within its word.
internal fn Run.mask(self) -> u64 {
  claim result.count_ones() == @count
  claim every bit in 0..64 {
    (((result >> bit) & 1) == 1) == (@first <= @word() * word_bits + bit < @end())
  }

  (u64.max_value() >> (word_bits - Int(@count))) <<% (Int(@first) % word_bits)
}

// Returns the first run of set bits in a word of the map.
pub fn lowest_run(word: Size, bits: u64) -> Run {
  require bits != 0

  claim result.word() == word and (result.mask() & ~bits) == 0

  offset = bits.trailing_zeros()
  Run { first: u32(word * word_bits + offset), count: u8((~(bits >> offset)).trailing_zeros()) }
}

pub type FreeMap {
  pub readonly block_count: BlockCount,
  pub readonly used: List<u64>,
  pub free_count: Int,

  // A damaged map can give out a block twice. For each word where that has happened, this counts
  // each block's owners after the first, so that the block stays used until they've all let go.
  // Every word has a place from the start, since a table that grew would hold up a step as it did.
  extra_owners: List<Box<[Int; word_bits]>?>,
}
  claim @used.size == @block_count.ceil_div(word_bits)
  claim @extra_owners.size == @used.size

pub spec fn FreeMap.marks(self, block: Int) -> Bool {
  0 <= block < @used.size * word_bits and has_bit(@used[block / word_bits], block % word_bits)
}

pub spec fn FreeMap.extra(self, block: Int) -> Int {
  if 0 <= block < @extra_owners.size * word_bits
      and @extra_owners[block / word_bits] is some(extra) {
    extra.value[block % word_bits]
  } else {
    0
  }
}

// How many files the map says that a block belongs to.
pub spec fn FreeMap.owners(self, block: Int) -> Int { Int(@marks(block)) + @extra(block) }

pub spec fn FreeMap.is_free(self, block: Int) -> Bool { block < @block_count and not @marks(block) }

pub spec fn FreeMap.differs_only_in(self, before: FreeMap, word: Int) -> Bool {
  every block: Size {
    block / word_bits == word
      or (@marks(block) == before.marks(block) and @extra(block) == before.extra(block))
  }
}

// The bits, the extra owners and the total agree with each other, as they do until there's a fault.
pub spec fn FreeMap.is_consistent(self) -> Bool {
  @free_count == @block_count - @used.sum(bits => bits.count_ones())
    and every block: Size { @extra(block) == 0 or (@extra(block) > 0 and @marks(block)) }
}

// A consistent map's total is the number of blocks, less those that have an owner.
pub proof fn total_counts_blocks(map: FreeMap) {
  require map.is_consistent()

  claim map.free_count
    == map.block_count
      - range_list(0, map.used.size * word_bits).count(block => map.owners(block) > 0)

  ones_are_marks(map, map.used.size)
  count_same(
    range_list(0, map.used.size * word_bits),
    block => map.owners(block) > 0,
    block => map.marks(block),
  )
}

pub fn FreeMap.new(block_count: BlockCount) -> FreeMap {
  claim result.is_consistent() and every block: Size { result.owners(block) == 0 }

  used = List.filled(block_count.ceil_div(word_bits), u64(0))
  FreeMap { block_count, used, free_count: block_count, extra_owners: List.filled(used.size, none) }
}

pub fn FreeMap.is_used(self, block: Size) -> Bool {
  ((@used[block / word_bits] >> (block % word_bits)) & 1) == 1
}

pub fn FreeMap.is_shared(self, block: Size) -> Bool {
  claim result == (@extra(block) > 0)

  ((@shared_in(block / word_bits) >> (block % word_bits)) & 1) == 1
}

// Returns the bits of a word's blocks that have more than one owner.
pub fn FreeMap.shared_in(self, word: Size) -> u64 {
  claim every block: Size {
    if block / word_bits == word { has_bit(result, block % word_bits) == (@extra(block) > 0) }
  }

  extra = (@extra_owners[word] else return 0).value
  var bits: u64 = 0
  for bit in 0..word_bits {
    invariant every k in 0..word_bits { has_bit(bits, k) == (k < bit and extra[k] > 0) }

    if extra[bit] > 0 { bits |= u64(1) << bit }
  }

  bits
}

// Gives each of a run's blocks one more owner.
pub fn FreeMap.add(edit self, run: Run) {
  claim @differs_only_in(old self, run.word())
  claim if (old self).is_consistent() { @is_consistent() }
  claim every block: Size {
    @owners(block) == (old self).owners(block) + Int(run.has(block))
  }

  word = run.word()
  taken = @used[word] & run.mask()
  @used[word] |= run.mask()
  @free_count -= run.count - taken.count_ones()
  if taken != 0 { @change_extra_owners(word, taken, 1) }
}

// Takes one owner from each of a run's blocks, and frees those that have no other.
pub fn FreeMap.remove(edit self, run: Run) {
  claim @differs_only_in(old self, run.word())
  claim if (old self).is_consistent() { @is_consistent() }
  claim if (old self).is_consistent() {
    every block: Size {
      @owners(block) == max((old self).owners(block) - Int(run.has(block)), 0)
    }
  }

  word = run.word()
  still_owned = @shared_in(word) & run.mask()
  freed = @used[word] & run.mask() & ~still_owned
  @used[word] &= ~freed
  @free_count += freed.count_ones()
  if still_owned != 0 { @change_extra_owners(word, still_owned, -1) }
}

// Changes a block's bit and nothing else, as a fault in the hardware would.
pub fn FreeMap.flip(edit self, block: Size) {
  @used[block / word_bits] ^= u64(1) << (block % word_bits)
}

// Returns a word's bits and leaves it empty, without changing the total.
pub fn FreeMap.take_word(edit self, word: Size) -> u64 {
  claim result == (old @used)[word] and @used == (old @used).with_item_at(word, 0)
  claim every block: Size {
    @extra(block) == if block / word_bits == word { 0 } else { (old self).extra(block) }
  }

  @extra_owners[word] = none
  replace(edit @used[word], 0)
}

// Frees all of a word's blocks, however many owners they have.
pub fn FreeMap.clear_word(edit self, word: Size) {
  claim if (old self).is_consistent() { @is_consistent() }
  claim every block: Size {
    @owners(block) == if block / word_bits == word { 0 } else { (old self).owners(block) }
  }

  @free_count += @used[word].count_ones()
  @used[word] = 0
  @extra_owners[word] = none
}

fn FreeMap.change_extra_owners(edit self, word: Size, bits: u64, change: Int) {
  proved require word < @used.size

  claim every block: Size {
    is_changed = block / word_bits == word and has_bit(bits, block % word_bits)
    @extra(block) == (old self).extra(block) + if is_changed { change } else { 0 }
  }

  var counts = @extra_owners[word].take() else Box.of([0; word_bits])
  edit extra = counts.value
  for bit in 0..word_bits {
    if ((bits >> bit) & 1) == 1 { extra[bit] += change }
  }

  if extra.any(owners => owners != 0) { @extra_owners[word] = counts }
}

// Finds `needed` free blocks without marking them, going once around the map from `start_word`.
// Returns none if either the total or the bits say that there aren't enough.
pub fn FreeMap.find_space(self, needed: Size, start_word: Size) -> List<Run>? {
  // It gives out only blocks that are marked free, and none of them twice.
  claim if result is some(runs) {
    every block: Size { runs.count(run => run.has(block)) <= Int(@is_free(block)) }
  }

  claim if result is some(runs) { runs.sum(run => run.count) == needed }

  if needed == 0 { return List<Run>() }
  if needed > @free_count { return none }

  var runs = List<Run>(), left = needed, word = start_word
  for searched in 0..@used.size {
    invariant @words_between(start_word, word) == searched or searched == @used.size
    invariant searched == 0 or start_word < @used.size
    invariant searched > 0 or word == start_word
    invariant runs.sum(run => run.count) + left == needed
    invariant every block: Size {
      is_passed = @words_between(start_word, block / word_bits) < searched
      runs.count(run => run.has(block)) <= Int(@is_free(block) and is_passed)
    }

    var free = @free_in(word)
    while free != 0 {
      invariant runs.sum(run => run.count) + left == needed
      invariant every block: Size {
        is_passed = @words_between(start_word, block / word_bits) <= searched
        is_left = block / word_bits == word and has_bit(free, block % word_bits)
        runs.count(run => run.has(block)) + Int(is_left) <= Int(@is_free(block) and is_passed)
      }

      run = lowest_run(word, free)
      runs.push(Run { first: run.first, count: u8(min(Int(run.count), left)) })
      if run.count >= left { return runs }
      left -= run.count
      free &= ~run.mask()
    }

    word = if word + 1 == @used.size { 0 } else { word + 1 }
  }

  none
}

spec fn FreeMap.words_between(self, from: Int, to: Int) -> Int {
  if from <= to { to - from } else { to + @used.size - from }
}

// The last word may have bits that stand for no block.
pub fn FreeMap.free_in(self, word: Size) -> u64 {
  claim every block: Size {
    if block / word_bits == word { has_bit(result, block % word_bits) == @is_free(block) }
  }

  blocks = min(@block_count - word * word_bits, word_bits)
  ~@used[word] & (u64.max_value() >> (word_bits - blocks))
}
