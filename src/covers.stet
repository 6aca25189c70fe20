// Looks for a word that special cases leave, when fields rule out values too. overlap_search.stet
// decides when this search runs, and with which plan.
//
// A list is never turned into bit patterns, since a row with many lists would become the product of
// them all. The search fixes a field's bits from the most significant down, just until its list has
// an answer.

part proofs/reasons

import ./field { Field }
import ./fixed { BitCount, Fixed }

// The search passes these around a lot, so they're shared.
internal type FieldWithList = Frozen<Field>

// The words that have the digits, and that each of the fields allows.
internal data Cover { digits: Fixed, lists: List<FieldWithList> }

internal fn Cover.matches(self, word: u64) -> Bool {
  claim result == (@digits.matches(word) and are_allowed(word, @lists))

  @digits.matches(word) and @lists.all(each => each.allows(word))
}

// Only the digits decide.
internal fn Cover.wins_over(self, other: Cover) -> Bool { @digits.wins_over(other.digits) }

// Which lists a search settles first. Each plan takes minutes on some tables where the other is
// quick.
// - covers_first takes the covers' lists, and then the region's own as they come. That suits covers
//   which share the words out between them.
// - widest_first takes the region's own lists, from the widest field down. A range of a wide field
//   comes to a few settings of its bits, and in each of those the narrow fields are independent.
internal type Plan = covers_first | widest_first

// The region's lists, in the order that the plan takes them.
fn Plan.arrange(self, lists: [FieldWithList]) -> List<FieldWithList> {
  claim every word: u64 { are_allowed(word, result) == are_allowed(word, lists) }

  if self is :covers_first { return lists }

  // If the fields are all as wide, this gives the second row a turn at going first.
  lists.reversed().sorted_by(each => -each.mask.count_ones())
}

// Whether this has no digit that other lacks, and rules out no value of a field that other allows.
internal fn Cover.repeats(self, other: Cover) -> Bool {
  claim every word: u64 {
    if result and other.matches(word) { @matches(word) }
  }

  @digits.includes(other.digits) and @lists.all(each => each.is_implied_by(other.lists))
}

// How many ranges its lists have in all.
internal fn Cover.range_count(self) -> Int {
  var count = 0
  for each in @lists { count = count.saturating_add(each.ruled_out().size) }
  count
}

// Looks for a word that matches this and none of the covers, for at most that many steps if given.
internal fn Cover.search_lists(self, covers: [Cover], plan: Plan, steps: Int?) -> Finding {
  claim if result is :uncovered(word) { @matches(word) and not is_covered(word, covers) }
  claim every word: u64 {
    if result is :covered(_) and @matches(word) { is_covered(word, covers) }
  }

  claim if steps is none { result is not :unfinished }

  var learned = List<Cover>(), steps_left = steps
  required = plan.arrange(@lists)
  goal = Goal { required, covers, plan }
  found = goal.explore(@digits, covers, edit learned, edit steps_left)
  if found is :covered(reason) {
    prove every word: u64 {
      if @matches(word) { reason.matches(word) }
    } by {
      included_word_matches(reason, @digits, word)
    }
  }

  found
}

// It's met by a word that the required fields allow, and that none of the covers matches.
data Goal { required: [FieldWithList], covers: [Cover], plan: Plan }

// A word that meets the goal, or else a reason why the region has none: a cover that includes the
// whole region, and has no such word either. A search that runs out of steps is unfinished.
internal type Finding = uncovered(u64) | covered(Cover) | unfinished

// Splits the region in two on a bit, and explores each half, until the lists and the covers have an
// answer for all of it. A half with no word gives a reason. If that holds for the whole region, the
// other half is skipped. Reasons that rest on a list are kept in learned, since they hold for every
// value that the list allows, and save searching the other fields again for each stretch of those.
//
// nearby has every cover that meets the region, and focus is the bit or the field of the last
// split. levels_left never cuts the search short, and only shows that the stack is bounded.
fn Goal.explore(
  self,
  region: Fixed,
  nearby: [Cover],
  edit learned: List<Cover>,
  edit steps_left: Int?,
  focus: u64 = 0,
  levels_left: BitCount = 64,
) -> Finding {
  proved require region.open_count() <= levels_left
  proved require @is_decided_by(nearby, region) and every each in learned { @is_absent_from(each) }
  decreases levels_left
  claim every each in learned { @is_absent_from(each) }
  claim if result is :uncovered(word) { region.matches(word) and @is_met_by(word) }
  claim if result is :covered(reason) { reason.includes(region) and @is_absent_from(reason) }
  claim if (old steps_left) is none { steps_left is none and result is not :unfinished }

  // It takes a step to look at the region, and one for each cover.
  if steps_left is some(steps) {
    if steps <= nearby.size { return :unfinished }
    steps_left = steps - nearby.size - 1
  }

  if @required.first_where(each => each.verdict(region) is :ruled_out) is some(refusing) {
    return :covered(Cover { digits: region.keeping(refusing.mask), lists: [] })
  }

  touching = nearby.filter(cover => cover.may_meet(region))
  proof filtering_loses_nothing(self, nearby, touching, region)
  if touching.first_where(cover => cover.includes(region)) is some(whole) { return :covered(whole) }
  split = next_split(region, @required, touching, focus, @plan) else {
    proof settled_region_meets_goal(self, touching, region)
    return :uncovered(region.bits)
  }

  // Reasons are only kept and looked for between fields. One for part of a field seldom comes
  // again.
  is_new_field = split.focus != focus
  if is_new_field and learned.last_where(reason => reason.includes(region)) is some(known) {
    return :covered(known)
  }

  lowest = split.open & ~(split.open - 1)
  away = region.narrowed(lowest, ~split.toward)
  toward = region.narrowed(lowest, split.toward)
  proof fixed.halves_make_up_region(region, split.open, split.toward, away, toward)

  first = @explore(away, touching, edit learned, edit steps_left, split.focus, levels_left - 1)
  :covered(reason_away) = first else return first
  if reason_away.includes(region) { return first }

  second = @explore(toward, touching, edit learned, edit steps_left, split.focus, levels_left - 1)
  :covered(reason_toward) = second else return second
  if reason_toward.includes(region) { return second }

  reason = joined(region, reason_away, reason_toward)
  proof reasons_join(self, region, split, reason_away, reason_toward, reason)
  if is_new_field and not reason.lists.is_empty() { learned.push(reason) }
  :covered(reason)
}

// The bits that it would help to fix, and which way to fix them last. focus is the mask of the
// field that they're for, or else the first of them.
data Split { open: u64, focus: u64, toward: u64 = 0 } where open != 0

// Returns none if there's nothing left to decide. The choice only affects the speed.
fn next_split(
  region: Fixed,
  required: [FieldWithList],
  touching: [Cover],
  focus: u64,
  plan: Plan,
) -> Split? {
  claim if result is some(split) { split.open & region.mask == 0 }
  claim if result is none and touching.is_empty() { are_settled(required, region) }
  claim if result is none and not touching.is_empty() {
    any cover in touching {
      cover.digits.mask & ~region.mask == 0 and are_settled(cover.lists, region)
    }
  }

  if plan is :widest_first and split_of(region, required) is some(split) { return split }

  // What's learned is only of use for fields that are finished, so it takes one at a time.
  if focus != 0 {
    if split_of(region, required, focus) is some(split) { return split }
    for cover in touching {
      if split_of(region, cover.lists, focus) is some(split) { return split }
    }
  }

  // Digits come before other lists, since they leave fewer rows whose lists have to be told apart.
  nearest = touching.min_by(cover => cover.distance(region)) else return split_of(region, required)
  open = nearest.digits.mask & ~region.mask
  if open != 0 {
    return Split { open, focus: open & ~(open - 1), toward: nearest.digits.bits }
  }

  // A field that many rows have a list for is the likeliest to tell them apart.
  ranked = nearest.lists.sorted_by(each => -touching.count(cover => cover.has_list_at(each.mask)))
  split_of(region, ranked)
}

// Splits the first field whose list has no answer yet, of those that hold focus or lie within it.
fn split_of(region: Fixed, lists: [FieldWithList], focus: u64 = 0) -> Split? {
  claim if result is some(split) { split.open & region.mask == 0 }
  claim if result is none and focus == 0 { are_settled(lists, region) }

  for each in lists {
    is_nested = focus & ~each.mask == 0 or each.mask & ~focus == 0
    if is_nested and each.verdict(region) is :depends_on(open) {
      return Split { open, focus: each.mask }
    }
  }

  none
}

// Covers that have open digits come first, and then those with the least that's left to decide.
fn Cover.distance(self, region: Fixed) -> (Bool, Int) {
  open = @digits.mask & ~region.mask
  if open != 0 { return (false, open.count_ones()) }
  (true, @lists.count(each => each.verdict(region) is not :allowed))
}

fn Cover.has_list_at(self, mask: u64) -> Bool { @lists.any(each => each.mask == mask) }

// Makes a reason for the region from those for its halves. A list that allows the whole region is
// kept, and any other gives way to the region's bits of that field.
fn joined(region: Fixed, a: Cover, b: Cover) -> Cover {
  claim result.includes(region)
  claim every word: u64 {
    if result.matches(word) {
      a.sees_no_difference(word, region) and b.sees_no_difference(word, region)
    }
  }

  both = a.lists + b.lists
  var mattered = a.digits.mask | b.digits.mask, lists = List<FieldWithList>()
  for at, each in both {
    invariant every i in 0..at { lists.has(both[i]) or both[i].mask & ~mattered == 0 }

    if each.verdict(region) is :allowed { lists.push_unique(each) } else { mattered |= each.mask }
  }

  proof reason_is_kept(a, region, mattered, lists)
  proof reason_is_kept(b, region, mattered, lists)
  Cover { digits: region.keeping(mattered), lists }
}

// It's only false if no word of the region matches.
fn Cover.may_meet(self, region: Fixed) -> Bool {
  @digits.meets(region) and @lists.all(each => each.verdict(region) is not :ruled_out)
}

// It's only true if every word of the region matches.
fn Cover.includes(self, region: Fixed) -> Bool {
  @digits.includes(region) and @lists.all(each => each.verdict(region) is :allowed)
}

// The claims above are written in these terms.

internal spec fn are_allowed(word: u64, lists: [FieldWithList]) -> Bool {
  every each in lists { each.allows(word) }
}

internal spec fn is_covered(word: u64, covers: [Cover]) -> Bool {
  any cover in covers { cover.matches(word) }
}
