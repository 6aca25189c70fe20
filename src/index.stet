// Tests a word against 64 patterns at once. Each of the word's eight bytes looks up the set of
// patterns that allow it, and the word matches those that are in all eight sets.
//
// That takes 256 bytes for each pattern. Unlike a decision tree's, the size and the speed don't
// depend on which bits the patterns fix.

import ./fixed { Fixed }

const block_size = 64

// Bit k of allowed[place][byte] says whether the block's pattern k allows that byte at that place.
data Block { allowed: [[u64; 256]; 8] }

internal type Index { blocks: List<Block> }

internal fn Index.new(entries: [Fixed]) -> Index {
  Index { blocks: entries.chunks(block_size).map(chunk => Block.new(chunk)) }
}

// Returns the first position, from start on, whose entry matches the word.
internal fn Index.next_match(self, word: u64, start: Size) -> Size? {
  var wanted = u64.max_value() <<% (start % block_size)
  for number in start / block_size..@blocks.size {
    found = @blocks[number].matching(word) & wanted
    if found != 0 { return number * block_size + found.trailing_zeros() }
    wanted = u64.max_value()
  }

  none
}

fn Block.new(entries: [Fixed]) -> Block {
  var allowed = [[u64(0); 256]; 8]
  for place in 0..8 {
    for byte in 0..256 { allowed[place][byte] = allowing(entries, place, u8(byte)) }
  }

  Block { allowed }
}

fn Block.matching(self, word: u64) -> u64 {
  var found = u64.max_value()
  for place in 0..8 { found &= @allowed[place][byte_at(word, place)] }
  found
}

fn allowing(entries: [Fixed], place: Int, byte: u8) -> u64 {
  require entries.size <= block_size, 0 <= place < 8

  var found: u64 = 0
  for at, entry in entries {
    if byte & byte_at(entry.mask, place) == byte_at(entry.bits, place) { found |= u64(1) << at }
  }

  found
}

fn byte_at(word: u64, place: Int) -> u8 {
  require 0 <= place < 8

  u8.wrap(word >> (8 * place))
}
