// The free-space records: a bit for each block, and a total of the free ones.

pub const word_bits = 64

// A run stores a block's number in 32 bits.
pub type BlockCount = Int where 0 <= it <= 1 << 32

// Consecutive blocks. A run stays inside one word of the map, so it takes one access to mark.
pub data Run { first: u32, count: u8 }
  where count >= 1 and Int(first) % word_bits + count <= word_bits

internal fn Run.word(self) -> Size { Int(@first) / word_bits }

pub fn Run.end(self) -> Size { Int(@first) + @count }

// Returns the run's bits within its word.
internal fn Run.mask(self) -> u64 {
  claim every bit in 0..64 {
    (((result >> bit) & 1) == 1) == (@first <= @word() * word_bits + bit < @end())
  }

  (u64.max_value() >> (word_bits - Int(@count))) <<% (Int(@first) % word_bits)
}

// Returns the first run of set bits in a word of the map.
pub fn lowest_run(word: Size, bits: u64) -> Run {
  require bits != 0

  offset = bits.trailing_zeros()
  Run { first: u32(word * word_bits + offset), count: u8((~(bits >> offset)).trailing_zeros()) }
}

pub type FreeMap {
  pub readonly block_count: BlockCount,
  pub readonly used: List<u64>,
  pub free_count: Int,

  // A damaged map can give out a block twice. For each word where that has happened, this counts
  // each block's owners after the first, so that the block stays used until they've all let go.
  extra_owners: Map<Int, [Int; word_bits]> = Map(),
}

pub fn FreeMap.new(block_count: BlockCount) -> FreeMap {
  used = List.filled(block_count.ceil_div(word_bits), u64(0))
  FreeMap { block_count, used, free_count: block_count }
}

pub fn FreeMap.is_used(self, block: Size) -> Bool {
  ((@used[block / word_bits] >> (block % word_bits)) & 1) == 1
}

// Returns the bits of a word's blocks that have more than one owner.
pub fn FreeMap.shared_in(self, word: Size) -> u64 {
  if @extra_owners.is_empty() { return 0 }
  extra = @extra_owners.get(word) else return 0
  var bits: u64 = 0
  for bit in 0..word_bits {
    if extra[bit] > 0 { bits |= u64(1) << bit }
  }

  bits
}

// Gives each of a run's blocks one more owner.
pub fn FreeMap.add(edit self, run: Run) {
  word = run.word()
  taken = @used[word] & run.mask()
  @used[word] |= run.mask()
  @free_count -= run.count - taken.count_ones()
  if taken != 0 { @change_extra_owners(word, taken, 1) }
}

// Takes one owner from each of a run's blocks, and frees those that have no other.
pub fn FreeMap.remove(edit self, run: Run) {
  word = run.word()
  still_owned = @shared_in(word) & run.mask()
  freed = @used[word] & run.mask() & ~still_owned
  @used[word] &= ~freed
  @free_count += freed.count_ones()
  if still_owned != 0 { @change_extra_owners(word, still_owned, -1) }
}

// Changes a block's bit and nothing else, as a fault in the hardware would.
pub fn FreeMap.flip(edit self, block: Size) {
  @used[block / word_bits] ^= u64(1) << (block % word_bits)
}

// Returns a word's bits and leaves it empty, without changing the total.
pub fn FreeMap.take_word(edit self, word: Size) -> u64 {
  if not @extra_owners.is_empty() { @extra_owners.swap_remove(word) }
  replace(edit @used[word], 0)
}

fn FreeMap.change_extra_owners(edit self, word: Size, bits: u64, change: Int) {
  edit extra = @extra_owners.get_or_insert(word, [0; word_bits])
  for bit in 0..word_bits {
    if ((bits >> bit) & 1) == 1 { extra[bit] += change }
  }

  if extra.all(owners => owners == 0) { @extra_owners.swap_remove(word) }
}

// Finds `needed` free blocks without marking them, going once around the map from `start_word`.
// Returns none if either the total or the bits say that there aren't enough.
pub fn FreeMap.find_space(self, needed: Size, start_word: Size) -> List<Run>? {
  if needed == 0 { return List<Run>() }
  if needed > @free_count { return none }

  var runs = List<Run>(), left = needed, word = start_word
  for _ in 0..@used.size {
    var free = @free_in(word)
    while free != 0 {
      run = lowest_run(word, free)
      runs.push(Run { first: run.first, count: u8(min(Int(run.count), left)) })
      if run.count >= left { return runs }
      left -= run.count
      free &= ~run.mask()
    }

    word = if word + 1 == @used.size { 0 } else { word + 1 }
  }

  none
}

// The last word may have bits that stand for no block.
fn FreeMap.free_in(self, word: Size) -> u64 {
  blocks = min(@block_count - word * word_bits, word_bits)
  ~@used[word] & (u64.max_value() >> (word_bits - blocks))
}
