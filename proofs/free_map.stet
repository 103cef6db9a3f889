// Lemmas that turn a count of each word's ones into a count of blocks.

part of free_map

proof fn ones_are_marks(map: FreeMap, words: Size) {
  require words <= map.used.size

  claim map.used[..words].sum(bits => bits.count_ones())
    == range_list(0, words * word_bits).count(block => map.marks(block))

  if words > 0 {
    ones_are_marks(map, words - 1)
    marks_in_word(map, words - 1, word_bits)
    ones_are_bits(map.used[words - 1])
  }
}

proof fn ones_are_bits(bits: u64) {
  claim bits.count_ones() == range_list(0, 64).count(bit => has_bit(bits, bit))
}

proof fn marks_in_word(map: FreeMap, word: Size, bits: Size) {
  require word < map.used.size, bits <= word_bits

  claim range_list(0, word * word_bits + bits).count(block => map.marks(block))
    == range_list(0, word * word_bits).count(block => map.marks(block))
      + range_list(0, bits).count(bit => has_bit(map.used[word], bit))

  if bits > 0 { marks_in_word(map, word, bits - 1) }
}
