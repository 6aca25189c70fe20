// Why testing a word's bytes one at a time is the same as testing the word.

part of index

// The block answers for the 64 entries from start on, or for as many as there are.
spec fn Block.stands_for(self, entries: [Fixed], start: Int) -> Bool {
  every word: u64 {
    every k in 0..64 {
      has_bit(@matching(word), k)
        == (0 <= start + k < entries.size and entries[start + k].matches(word))
    }
  }
}

proof fn block_is_right(block: Block, entries: [Fixed], word: u64, k: Int) {
  require entries.size <= block_size, 0 <= k < 64
  require every place in 0..8 {
    every byte: u8 { block.allowed[place][byte] == allowing(entries, place, byte) }
  }

  claim has_bit(block.matching(word), k) == (k < entries.size and entries[k].matches(word))

  matching_needs_every_place(block, word, k)
  prove every place in 0..8 {
    has_bit(block.allowed[place][byte_at(word, place)], k)
      == (k < entries.size and allows(entries[k], place, byte_at(word, place)))
  }

  if k < entries.size { matches_by_bytes(entries[k], word) }
}

proof fn matching_needs_every_place(block: Block, word: u64, k: Int) {
  require 0 <= k < 64
  claim has_bit(block.matching(word), k)
    == every place in 0..8 { has_bit(block.allowed[place][byte_at(word, place)], k) }
}

proof fn matches_by_bytes(entry: Fixed, word: u64) {
  claim entry.matches(word)
    == (every place in 0..8 { allows(entry, place, byte_at(word, place)) }) by bits
}

proof fn lowest_bit_from(bits: u64, start: Int, found: u64) {
  require 0 <= start < 64, found == bits & (u64.max_value() <<% start)
  claim if found != 0 {
    start <= found.trailing_zeros() < 64 and has_bit(bits, found.trailing_zeros())
  } by bits

  claim every k in 0..64 {
    if k >= start and has_bit(bits, k) { found != 0 and found.trailing_zeros() <= k }
  } by bits
}
