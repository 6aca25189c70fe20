// Tests a word against 64 patterns at once. Each of the word's eight bytes looks up the set of
// patterns that allow it, and the word matches those that are in all eight sets.
//
// That takes 256 bytes for each pattern. Unlike a decision tree's, the size and the speed don't
// depend on which bits the patterns fix.

part proofs/blocks

import ./fixed { Fixed }

const block_size = 64

// One of a word's bytes, counting from the lowest.
type Place = Int where 0 <= it < 8

// Bit k of allowed[place][byte] says whether the block's pattern k allows that byte at that place.
data Block { allowed: [[u64; 256]; 8] }

internal type Index { blocks: List<Block> }

// Whether the entry at a position matches the word, going by the index.
internal spec fn Index.accepts(self, word: u64, position: Int) -> Bool {
  0 <= position < @blocks.size * block_size
    and has_bit(@blocks[position / block_size].matching(word), position % block_size)
}

internal fn Index.new(entries: [Fixed]) -> Index {
  claim every word: u64 {
    every position: Size {
      result.accepts(word, position)
        == (position < entries.size and entries[position].matches(word))
    }
  }

  var blocks = List<Block>()
  for number in 0..entries.size.ceil_div(block_size) {
    invariant blocks.size == number

    start = number * block_size
    blocks.push(Block.new(entries[start..min(start + block_size, entries.size)]))
  }

  Index { blocks }
}

// Returns the first position, from start on, whose entry matches the word.
internal fn Index.next_match(self, word: u64, start: Size) -> Size? {
  // This stands alone so that a plain check, such as `stet add`'s, sees that callers' loops end.
  claim if result is some(position) { position >= start }

  claim if result is some(position) { @accepts(word, position) }
  claim every skipped: Size {
    if skipped >= start and @accepts(word, skipped) {
      result is some(position) and position <= skipped
    }
  }

  var wanted = u64.max_value() <<% (start % block_size)
  for number in start / block_size..@blocks.size {
    invariant wanted
      == if number == start / block_size {
        u64.max_value() <<% (start % block_size)
      } else {
        u64.max_value()
      }

    invariant every skipped in start..number * block_size { not @accepts(word, skipped) }

    found = @blocks[number].matching(word) & wanted
    proof lowest_bit_from(
      @blocks[number].matching(word),
      max(start - number * block_size, 0),
      found,
    )
    if found != 0 { return number * block_size + found.trailing_zeros() }
    wanted = u64.max_value()
  }

  none
}

fn Block.new(entries: [Fixed]) -> Block {
  require entries.size <= block_size
  claim result.stands_for(entries, 0)

  var allowed = [[u64(0); 256]; 8]
  for place in 0..8 {
    for byte in 0..256 { allowed[place][byte] = allowing(entries, place, u8(byte)) }
  }

  block = Block { allowed }
  prove every word: u64 {
    every k in 0..64 {
      has_bit(block.matching(word), k) == (k < entries.size and entries[k].matches(word))
    }
  } by {
    block_is_right(block, entries, word, k)
  }

  block
}

fn Block.matching(self, word: u64) -> u64 {
  var found = u64.max_value()
  for place in 0..8 { found &= @allowed[place][byte_at(word, place)] }
  found
}

fn allowing(entries: [Fixed], place: Place, byte: u8) -> u64 {
  require entries.size <= block_size
  claim every k in 0..64 {
    has_bit(result, k) == (k < entries.size and allows(entries[k], place, byte))
  }

  var found: u64 = 0
  for at, entry in entries {
    if allows(entry, place, byte) { found |= u64(1) << at }
  }

  found
}

fn allows(entry: Fixed, place: Place, byte: u8) -> Bool {
  byte & byte_at(entry.mask, place) == byte_at(entry.bits, place)
}

fn byte_at(word: u64, place: Place) -> u8 { u8.wrap(word >> (8 * place)) }
