// Looks for a word that special cases leave, when fields rule out values too.
//
// A list is never turned into bit patterns, since a row with many lists would become the product of
// them all. The search fixes a field's bits from the most significant down, just until its list has
// an answer.

import ./field { Field }
import ./fixed { BitCount, Fixed }

// A field that has a list. The search passes these around a lot, so they're shared.
internal type Listed = Frozen<Field>

// The words that have the digits, and that each of the fields allows.
internal data Cover { digits: Fixed, lists: List<Listed> }

// Only the digits decide.
internal fn Cover.wins_over(self, other: Cover) -> Bool { @digits.wins_over(other.digits) }

// The words that match both, or none if their digits differ.
internal fn Cover.intersection(self, other: Cover) -> Cover? {
  Cover { digits: try @digits.intersection(other.digits), lists: @lists + other.lists }
}

// Returns a word that matches region and none of the covers, or none if they leave no such word.
internal fn uncovered_word(region: Cover, covers: [Cover]) -> u64? {
  claim if result is some(word) { region.matches(word) and not is_covered(word, covers) }
  claim if result is none {
    every word: u64 {
      if region.matches(word) { is_covered(word, covers) }
    }
  }

  // Digits alone have a quicker search.
  if region.lists.is_empty() and covers.all(cover => cover.lists.is_empty()) {
    return fixed.uncovered_word(region.digits, covers.map(cover => cover.digits))
  }

  if search(region.digits, region.lists, covers) is :uncovered(word) { word } else { none }
}

// A word that the covers leave, or else a reason why there's none: a cover that includes the whole
// region, and has no such word either.
type Finding = uncovered(u64) | covered(Cover)

// Looks among the region's words that the required fields allow. This is fixed.search, but that it
// learns from the first half of each split. begun has the bits that it has split on.
fn search(
  region: Fixed,
  required: [Listed],
  covers: [Cover],
  begun: u64 = 0,
  levels_left: BitCount = 64,
) -> Finding {
  proved require region.open_count() <= levels_left
  decreases levels_left
  claim if result is :uncovered(word) {
    region.matches(word) and are_allowed(word, required) and not is_covered(word, covers)
  }

  claim if result is :covered(reason) {
    reason.includes(region) and leaves_nothing(reason, required, covers)
  }

  if required.first_where(each => each.verdict(region) is :ruled_out) is some(refusing) {
    return :covered(Cover { digits: region.keeping(refusing.mask), lists: [] })
  }

  var touching = covers.filter(cover => cover.may_meet(region))
  if touching.first_where(cover => cover.includes(region)) is some(whole) { return :covered(whole) }
  split = next_split(region, required, touching, begun) else return :uncovered(region.bits)
  lowest = split.open & ~(split.open - 1)
  away = region.narrowed(lowest, ~split.toward)
  toward = region.narrowed(lowest, split.toward)

  first = search(away, required, touching, begun | lowest, levels_left - 1)
  :covered(reason_away) = first else return first
  if reason_away.includes(region) { return first }

  // The other half often has more values that the same lists allow. Without this, they'd be
  // searched again, and each field would multiply the work.
  touching.insert(0, reason_away)
  second = search(toward, required, touching, begun | lowest, levels_left - 1)
  :covered(reason_toward) = second else return second
  if reason_toward.includes(region) { return second }

  :covered(joined(region, reason_away, reason_toward))
}

// The bits that it would help to fix, and which way to fix them last.
data Split { open: u64, toward: u64 = 0 }

// Returns none if there's nothing left to decide. The choice only affects the speed.
fn next_split(region: Fixed, required: [Listed], touching: [Cover], begun: u64) -> Split? {
  // What's learned is only of use for fields that are finished, so it takes one at a time.
  if split_of(region, required, begun) is some(split) { return split }
  for cover in touching {
    if split_of(region, cover.lists, begun) is some(split) { return split }
  }

  // Digits come before other lists, since they leave fewer rows whose lists have to be told apart.
  nearest = touching.min_by(cover => cover.distance(region))
    else return split_of(region, required, u64.max_value())
  open = nearest.digits.mask & ~region.mask
  if open != 0 { return Split { open, toward: nearest.digits.bits } }
  split_of(region, nearest.lists, u64.max_value())
}

// Splits the first field that has a bit of mask, and whose list has no answer yet.
fn split_of(region: Fixed, lists: [Listed], mask: u64) -> Split? {
  for each in lists {
    if each.mask & mask != 0 and each.verdict(region) is :depends_on(open) { return Split { open } }
  }

  none
}

// Covers that have open digits come first, and then those with the least that's left to decide.
fn Cover.distance(self, region: Fixed) -> (Bool, Int) {
  open = @digits.mask & ~region.mask
  if open != 0 { return (false, open.count_ones()) }
  (true, @lists.count(each => each.verdict(region) is not :allowed))
}

// Makes a reason for the region from those for its halves. A list that allows the whole region is
// kept, and any other gives way to the region's bits of that field.
fn joined(region: Fixed, a: Cover, b: Cover) -> Cover {
  var mattered = a.digits.mask | b.digits.mask, lists = List<Listed>()
  for each in a.lists + b.lists {
    if each.verdict(region) is :allowed { lists.push_unique(each) } else { mattered |= each.mask }
  }

  Cover { digits: region.keeping(mattered), lists }
}

// It's only false if no word of the region matches.
fn Cover.may_meet(self, region: Fixed) -> Bool {
  @digits.meets(region) and @lists.all(each => each.verdict(region) is not :ruled_out)
}

// It's only true if every word of the region matches.
fn Cover.includes(self, region: Fixed) -> Bool {
  @digits.mask & ~region.mask == 0
    and @digits.meets(region)
    and @lists.all(each => each.verdict(region) is :allowed)
}

// The claims above are written in these terms.

internal spec fn Cover.matches(self, word: u64) -> Bool {
  @digits.matches(word) and are_allowed(word, @lists)
}

internal spec fn are_allowed(word: u64, lists: [Listed]) -> Bool {
  every each in lists { each.allows(word) }
}

internal spec fn is_covered(word: u64, covers: [Cover]) -> Bool {
  any cover in covers { cover.matches(word) }
}

// The covers have each word that matches the reason and that the required fields allow.
spec fn leaves_nothing(reason: Cover, required: [Listed], covers: [Cover]) -> Bool {
  every word: u64 {
    if reason.matches(word) and are_allowed(word, required) { is_covered(word, covers) }
  }
}
