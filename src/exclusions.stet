// The values that a field rules out, as they were written and in a form that's quick to search.

import ./field { Value }

// It includes both ends.
pub data ValueRange { low: Value, high: Value } where low <= high

// If the ranges have only some of the values, or no one range has them all, that's mixed.
internal type Share = nothing | everything | mixed

internal type Exclusions {
  pub readonly written: List<ValueRange>,
  // The same values, from the lowest up, in ranges that don't overlap.
  pub readonly merged: List<ValueRange>,
}
  claim are_ascending(@merged) and have_ends_from(@merged, @written)
  claim every value: Value { is_listed(value, @merged) == is_listed(value, @written) }

internal fn Exclusions.new(written: [ValueRange]) -> Exclusions {
  claim result.written == written

  sorted = written.sorted_by(range => range.low)
  var merged = List<ValueRange>()
  for at, range in sorted {
    invariant are_ascending(merged) and have_ends_from(merged, sorted)
    invariant every value: Value { is_listed(value, merged) == is_listed(value, sorted[..at]) }
    invariant every each in merged {
      every later in sorted[at..] { each.low <= later.low }
    }

    if merged.last() is some(last) and range.low <= last.high {
      merged[merged.size - 1] = ValueRange { low: last.low, high: max(last.high, range.high) }
    } else {
      merged.push(range)
    }
  }

  prove every each in sorted { written.has(each) }
  prove every each in written { sorted.has(each) }
  Exclusions { written, merged }
}

internal fn Exclusions.has(self, value: Value) -> Bool {
  claim result == is_listed(value, @written)

  @share_of(value, value) is :everything
}

// How many of the values from low to high are ruled out.
internal fn Exclusions.share_of(self, low: Value, high: Value) -> Share {
  claim every value: Value {
    if low <= value <= high and result is not :mixed {
      is_listed(value, @written) == (result is :everything)
    }
  }

  claim if low == high { result is not :mixed }

  range = @range_from(low) else return :nothing
  if high < range.low { return :nothing }
  if range.low <= low and high <= range.high { :everything } else { :mixed }
}

// The merged range that has the value.
internal fn Exclusions.range_with(self, value: Value) -> ValueRange? {
  claim if result is some(range) { range.low <= value <= range.high and @merged.has(range) }

  range = try @range_from(value)
  if range.low <= value { range } else { none }
}

// The merged range that has the value, or else the next one above it. It's inline so that a plain
// check, such as `stet add`'s, sees that a loop over range_with ends.
inline fn Exclusions.range_from(self, value: Value) -> ValueRange? {
  @merged.get(@merged.partition_point(each => each.high < value))
}

// The claims above are written in these terms.

pub spec fn is_listed(value: Value, ranges: [ValueRange]) -> Bool {
  any range in ranges { range.low <= value <= range.high }
}

internal spec fn are_ascending(ranges: [ValueRange]) -> Bool {
  every j in 0..ranges.size {
    every i in 0..j { ranges[i].high < ranges[j].low }
  }
}

internal spec fn have_ends_from(ranges: [ValueRange], others: [ValueRange]) -> Bool {
  every range in ranges {
    (any other in others { other.low == range.low })
      and any other in others { other.high == range.high }
  }
}
