// Decides whether the overlap of two rows is unresolved. This module chooses which searches to run,
// and for how long. The one for digits alone is in fixed.stet, and the one with lists in
// covers.stet.

import ./covers { Cover, Plan, is_covered }
import ./fixed { Fixed }

// The rows that win over one row. They're found once, and serve for each of that row's pairs.
internal type SpecialCases {
  pub readonly rows: List<Cover>,
  // About what it costs to go through them once: a step for each row, and one for each range.
  steps_to_read: Int,
}

// digits has each row's digits, which are quicker to run through than the rows.
internal fn SpecialCases.of(general: Fixed, digits: [Fixed], rows: [Cover]) -> SpecialCases {
  proved require digits == rows.map(row => row.digits)
  claim result.rows == rows.filter(row => row.digits.wins_over(general))

  var found = List<Cover>()
  for at, each in digits {
    if each.wins_over(general) { found.push(rows[at]) }
  }

  var steps_to_read: Int = found.size
  for row in found {
    steps_to_read = steps_to_read.saturating_add(row.range_count())
  }

  SpecialCases { rows: found, steps_to_read }
}

// Returns the digits of those that win over both a and b, or none if one of them has a list.
fn SpecialCases.digits_of_winners(self, a: Cover, b: Cover) -> List<Fixed>? {
  spec winners = @rows.filter(other => other.wins_over(a) and other.wins_over(b))
  claim if result is some(found) {
    found == winners.map(each => each.digits) and every each in winners { each.lists.is_empty() }
  }

  var found = List<Fixed>()
  for other in @rows {
    if other.wins_over(a) and other.wins_over(b) {
      if not other.lists.is_empty() { return none }
      found.push(other.digits)
    }
  }

  found
}

// Returns a word that a and b both match, unless one of them wins, or each word that they share is
// matched by one of a's special cases that wins over b too.
//
// The attempts below go from the cheapest to the costliest, and the first that has an answer ends
// the search. Each is exact, so their order only affects the speed, and which word is found.
internal fn contested_word(a: Cover, b: Cover, special_cases: SpecialCases) -> u64? {
  claim if result is some(word) { is_contested(a, b, special_cases.rows, word) }
  claim if result is none {
    every word: u64 { not is_contested(a, b, special_cases.rows, word) }
  }

  // 1. The digits may keep the rows apart, or make one of them win.
  digits = try a.digits.intersection(b.digits)
  if a.wins_over(b) or b.wins_over(a) { return none }

  // 2. If no list comes into it, the search on digits alone is much quicker.
  has_lists = not a.lists.is_empty() or not b.lists.is_empty()
  if not has_lists and special_cases.digits_of_winners(a, b) is some(covers) {
    prove every word: u64 {
      is_contested(a, b, special_cases.rows, word)
        == (digits.matches(word) and not fixed.is_covered(word, covers))
    }

    return fixed.uncovered_word(digits, covers)
  }

  shared = Cover { digits, lists: a.lists + b.lists }
  prove every word: u64 {
    shared.matches(word) == (a.matches(word) and b.matches(word))
  }

  // 3. The two rows' own lists may keep them apart, as for nearly every pair in an address map.
  // That saves going through the special cases, so it gets only as many steps as that would take.
  // Two rows alone can be a puzzle, which a special case may save us from solving.
  var candidate: u64? = none
  if has_lists and not special_cases.rows.is_empty() {
    match shared.search_lists([], :widest_first, special_cases.steps_to_read) {
      :covered(_) => return none
      :uncovered(word) => candidate = word
      :unfinished => {}
    }
  }

  // 4. If that found a word that they share, it will do, unless a special case takes it.
  winners = special_cases.rows.filter(other => other.wins_over(a) and other.wins_over(b))
  if candidate is some(word) and not winners.any(each => each.matches(word)) { return word }

  // 5. A special case that repeats the two rows resolves them by itself. The search would see that
  // too, but only after working through all the other special cases' lists.
  if winners.any(each => each.repeats(shared)) { return none }

  // 6. That leaves the search with lists. Its plans differ only in how they take the two rows' own
  // lists. If there are any, nothing tells which plan is the quick one, so they take turns.
  if has_lists { search_in_turns(shared, winners) } else { search_to_the_end(shared, winners) }
}

// The first turn has enough steps to split on each of a word's bits, for each of the region's
// ranges. Most searches end within it.
const splits_per_range = 64

// Each turn starts again, with this many times the steps. It's large so that little is wasted on
// the earlier turns, which together cost a fifteenth of the latest.
const turn_growth = 16

// A further turn would have more steps than an Int can count.
const turn_count = 15

// Returns a word that matches region and none of the covers, or none if they leave no such word. It
// costs a few times what the better plan would alone.
fn search_in_turns(region: Cover, covers: [Cover]) -> u64? {
  claim is_right_answer(result, region, covers)

  steps_per_split = covers.size + 1
  var steps = region.range_count().saturating_mul(splits_per_range).saturating_mul(steps_per_split)
  for _ in 0..turn_count {
    for plan in Plan.all {
      match region.search_lists(covers, plan, steps) {
        :uncovered(word) => return word
        :covered(_) => return none
        :unfinished => {}
      }
    }

    steps = steps.saturating_mul(turn_growth)
  }

  // No machine would get this far, but the search never gives up.
  search_to_the_end(region, covers)
}

// Answers the same question with one plan, and no limit on its steps.
fn search_to_the_end(region: Cover, covers: [Cover]) -> u64? {
  claim is_right_answer(result, region, covers)

  if region.search_lists(covers, :covers_first, none) is :uncovered(word) { word } else { none }
}

// The claims above are written in these terms.

// The same as Table.is_unresolved, for the patterns' covers.
internal spec fn is_contested(a: Cover, b: Cover, others: [Cover], word: u64) -> Bool {
  a.matches(word)
    and b.matches(word)
    and not a.wins_over(b)
    and not b.wins_over(a)
    and every other in others {
      not (other.matches(word) and other.wins_over(a) and other.wins_over(b))
    }
}

// It's a word that matches region and none of the covers, or none if they leave no such word.
spec fn is_right_answer(answer: u64?, region: Cover, covers: [Cover]) -> Bool {
  if answer is some(word) { return region.matches(word) and not is_covered(word, covers) }
  every word: u64 {
    if region.matches(word) { is_covered(word, covers) }
  }
}
