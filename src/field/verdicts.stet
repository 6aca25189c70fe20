// What a field's list says of many words at once. Only the search for overlaps asks this.

part of field

// What a field's list says of all the words in a region. If it's too soon to tell, this has the
// most significant of the field's bits that the region leaves open.
internal type Verdict = allowed | ruled_out | depends_on(u64)

// It goes by the smallest and the largest value that the field has in the region.
internal fn Field.verdict(self, region: Fixed) -> Verdict {
  claim if result is :depends_on(open) { open != 0 and open & region.mask == 0 }
  claim every word: u64 {
    if result is not :depends_on(_) and region.keeping(@mask).matches(word) {
      @allows(word) == (result is :allowed)
    }
  }

  list = @list else return :allowed
  bits = gather(@runs, region.bits)
  open = @value_mask & ~gather(@runs, region.mask)
  low = decode(bits | (open & @sign_bit), @sign_bit)
  high = decode(bits | (open & ~@sign_bit), @sign_bit)
  prove every word: u64 {
    if region.keeping(@mask).matches(word) { low <= @get(word) <= high }
  } by {
    region_fixes_value_bits(self, region, word)
    open_bits_bound_the_value(
      gathered(@runs, word),
      gathered(@runs, region.mask),
      @value_mask,
      @sign_bit,
    )
  }

  proof open_value_bit_is_open_in_the_word(self, region.mask)
  match list.excluded.share_of(low, high) {
    :nothing => :allowed
    :everything => :ruled_out
    :mixed => :depends_on(scatter(@runs, highest_bit(open)))
  }
}

// Whether each value that this field rules out is ruled out by one of the others too. It only goes
// by those that read the same bits in the same way, whatever their letters are.
internal fn Field.is_implied_by(self, others: [Frozen<Field>]) -> Bool {
  claim every word: u64 {
    if result and not @allows(word) { is_refused(word, others) }
  }

  list = @list else return true
  list.excluded.merged.all(range => @is_ruled_out_by(range, others))
}

// The others may share the range out between them, in any number of pieces.
fn Field.is_ruled_out_by(self, range: ValueRange, others: [Frozen<Field>]) -> Bool {
  claim every word: u64 {
    if result and range.low <= @get(word) <= range.high { is_refused(word, others) }
  }

  prove every word: u64 { @stores(@get(word)) } by { word_has_a_storable_value(self, word) }
  var value = range.low
  while value <= range.high {
    decreases range.high - value

    // The others rule out all of the range that's below value.
    invariant every word: u64 {
      if range.low <= @get(word) < value { is_refused(word, others) }
    }

    end = @end_of_piece(value, others) else return false
    value = value_above(end, @value_mask, @sign_bit) else return true
  }

  true
}

// The end of a range that has the value, and that one of the others rules out for this field.
fn Field.end_of_piece(self, value: Value, others: [Frozen<Field>]) -> Value? {
  claim if result is some(end) { value <= end }
  claim if result is some(end) {
    @stores(end) and every word: u64 {
      if value <= @get(word) <= end { is_refused(word, others) }
    }
  }

  for other in others {
    if other.mask != @mask or other.sign_bit != @sign_bit or other.runs != @runs { continue }
    if other.list is some(list) and list.excluded.range_with(value) is some(piece) {
      return piece.high
    }
  }

  none
}

// The claims above are written in these terms.

internal spec fn is_refused(word: u64, fields: [Frozen<Field>]) -> Bool {
  any each in fields { not each.allows(word) }
}
