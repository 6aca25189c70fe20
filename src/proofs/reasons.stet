// Why the reasons that the search with lists gives are sound.

part of covers

spec fn Goal.is_met_by(self, word: u64) -> Bool {
  are_allowed(word, @required) and not is_covered(word, @covers)
}

spec fn Goal.is_absent_from(self, reason: Cover) -> Bool {
  every word: u64 {
    if reason.matches(word) { not @is_met_by(word) }
  }
}

// nearby has only the goal's covers, and all that matter in the region.
spec fn Goal.is_decided_by(self, nearby: [Cover], region: Fixed) -> Bool {
  (every cover in nearby { @is_absent_from(cover) }) and every word: u64 {
    if region.matches(word) and is_covered(word, @covers) { is_covered(word, nearby) }
  }
}

// Each list has an answer for the whole region.
spec fn are_settled(lists: [FieldWithList], region: Fixed) -> Bool {
  every each in lists { each.verdict(region) is not :depends_on(_) }
}

// Wherever the word differs from the region, the reason doesn't mind.
spec fn Cover.sees_no_difference(self, word: u64, region: Fixed) -> Bool {
  region.keeping(@digits.mask).matches(word)
    and every each in @lists { each.allows(word) or region.keeping(each.mask).matches(word) }
}

proof fn verdict_holds(each: FieldWithList, region: Fixed, word: u64) {
  require region.matches(word)
  claim if each.verdict(region) is :allowed { each.allows(word) }
  claim if each.verdict(region) is :ruled_out { not each.allows(word) }

  prove region.keeping(each.mask).matches(word)
}

proof fn matching_cover_may_meet(cover: Cover, region: Fixed, word: u64) {
  claim if region.matches(word) and cover.matches(word) { cover.may_meet(region) }

  if region.matches(word) and cover.matches(word) {
    prove every each in cover.lists { each.verdict(region) is not :ruled_out } by {
      verdict_holds(each, region, word)
    }
  }
}

proof fn included_word_matches(cover: Cover, region: Fixed, word: u64) {
  require cover.includes(region), region.matches(word)
  claim cover.matches(word)

  prove every each in cover.lists { each.allows(word) } by { verdict_holds(each, region, word) }
}

proof fn filtering_loses_nothing(goal: Goal, nearby: [Cover], touching: [Cover], region: Fixed) {
  require goal.is_decided_by(nearby, region)
  require touching == nearby.filter(cover => cover.may_meet(region))
  claim goal.is_decided_by(touching, region)

  prove every word: u64 {
    if region.matches(word) and is_covered(word, nearby) { is_covered(word, touching) }
  } by {
    prove every cover in nearby {
      if cover.matches(word) { cover.may_meet(region) }
    } by {
      matching_cover_may_meet(cover, region, word)
    }
  }
}

proof fn settled_region_meets_goal(goal: Goal, touching: [Cover], region: Fixed) {
  require goal.is_decided_by(touching, region), touching.is_empty()
  require every each in goal.required { each.verdict(region) is :allowed }
  claim region.matches(region.bits) and goal.is_met_by(region.bits)

  prove every each in goal.required { each.allows(region.bits) } by {
    verdict_holds(each, region, region.bits)
  }
}

proof fn reason_is_kept(reason: Cover, region: Fixed, mattered: u64, lists: [FieldWithList]) {
  require reason.digits.mask & ~mattered == 0
  require every each in reason.lists { lists.has(each) or each.mask & ~mattered == 0 }
  claim every word: u64 {
    if region.keeping(mattered).matches(word) and are_allowed(word, lists) {
      reason.sees_no_difference(word, region)
    }
  } by {
    prove every each in reason.lists {
      each.allows(word) or region.keeping(each.mask).matches(word)
    } by {
      if not lists.has(each) { prove region.keeping(each.mask).matches(word) }
    }
  }
}

proof fn half_has_the_word(region: Fixed, mask: u64, bits: u64, reason: Cover, word: u64) {
  require mask & region.mask == 0, reason.includes(region.narrowed(mask, bits))
  claim if word & mask == bits & mask and reason.sees_no_difference(word, region) {
    reason.matches(word)
  }

  half = region.narrowed(mask, bits)
  if word & mask == bits & mask and reason.sees_no_difference(word, region) {
    prove every each in reason.lists { each.allows(word) } by {
      prove if region.keeping(each.mask).matches(word) { half.keeping(each.mask).matches(word) }
    }
  }
}

// A word is on one side of the split or the other, and that half's reason applies to it.
proof fn reasons_join(
  goal: Goal,
  region: Fixed,
  split: Split,
  away: Cover,
  toward: Cover,
  whole: Cover,
) {
  require split.open & region.mask == 0

  spec lowest = split.open & ~(split.open - 1)

  require away.includes(region.narrowed(lowest, ~split.toward)), goal.is_absent_from(away)
  require toward.includes(region.narrowed(lowest, split.toward)), goal.is_absent_from(toward)
  require every word: u64 {
    if whole.matches(word) {
      away.sees_no_difference(word, region) and toward.sees_no_difference(word, region)
    }
  }

  claim goal.is_absent_from(whole)

  prove every word: u64 {
    if whole.matches(word) { away.matches(word) or toward.matches(word) }
  } by {
    bit_is_one_or_the_other(split.open, split.toward, word)

    // Either it has the bit of the first half,
    half_has_the_word(region, lowest, ~split.toward, away, word)

    // or that of the second.
    half_has_the_word(region, lowest, split.toward, toward, word)
  }
}

proof fn bit_is_one_or_the_other(open: u64, bits: u64, word: u64) {
  require open != 0

  spec lowest = open & ~(open - 1)
  claim word & lowest == bits & lowest or word & lowest == ~bits & lowest by bits
}
