// Shows that the search, which only sees bits, finds the cheapest of all the offers that there are.
part of cheapest

spec fn are_numbered(choices: [Choice]) -> Bool {
  choices.size <= most_in_play and every at, it in choices { it.bit == at }
}

spec fn are_highest_first(hopefuls: [Hopeful]) -> Bool {
  every i, a in hopefuls {
    every j, b in hopefuls { i > j or a.limit >= b.limit }
  }
}

spec fn are_in_order(hopefuls: [Hopeful], asking_rent: Rent) -> Bool {
  are_highest_first(hopefuls) and every it in hopefuls { it.limit <= asking_rent }
}

// It has only the lowest `count` bits.
spec fn FixSet.is_among(self, count: Int) -> Bool {
  0 <= count <= most_in_play and @bits < (1 << count)
}

spec fn FixSet.stands_for(self, fixes: [Objection], choices: [Choice]) -> Bool {
  every it in choices { @has(it.bit) == fixes.has(it.fix) }
}

// ## What the search finds

spec fn won_by(set: FixSet, rent: Rent, hopefuls: [Hopeful]) -> Int {
  hopefuls.count(it => rent <= it.limit and set.covers(it.needs))
}

spec fn cost_of(set: FixSet, choices: [Choice]) -> Int {
  choices.sum(it => if set.has(it.bit) { it.cost } else { 0 })
}

spec fn Candidate.is_true(
  self,
  asking_rent: Rent,
  hopefuls: [Hopeful],
  choices: [Choice],
  wanted: Int,
) -> Bool {
  @rent <= asking_rent
    and @won == won_by(@fixes, @rent, hopefuls)
    and @won >= wanted
    and @cost == 12 * (asking_rent - @rent) + cost_of(@fixes, choices)
}

// No set whose bits are below `end` wins enough for less, at any rent.
spec fn beats_all_below(
  end: Int,
  best: Candidate?,
  asking_rent: Rent,
  hopefuls: [Hopeful],
  choices: [Choice],
  wanted: Int,
) -> Bool {
  every set: FixSet {
    every rent: Rent {
      if set.bits < end and won_by(set, rent, hopefuls) >= wanted {
        best is some(found) and found.cost <= 12 * (asking_rent - rent) + cost_of(set, choices)
      }
    }
  }
}

proof fn is_highest_rent(hopefuls: [Hopeful], set: FixSet, at: Int, rent: Rent) {
  require are_highest_first(hopefuls) and 0 <= at < hopefuls.size
  claim if rent <= hopefuls[at].limit {
    won_by(set, rent, hopefuls) >= hopefuls[..at + 1].count(it => set.covers(it.needs))
  } else {
    won_by(set, rent, hopefuls) <= hopefuls[..at].count(it => set.covers(it.needs))
  }

  cut = if rent <= hopefuls[at].limit { at + 1 } else { at }
  prove hopefuls == hopefuls[..cut] + hopefuls[cut..]
  count_join(hopefuls[..cut], hopefuls[cut..], it => rent <= it.limit and set.covers(it.needs))
}

// ## From sets of bits to offers

spec data Puzzle {
  asking_rent: Rent,
  everyone: [Needs],
  prices: Prices,
  choices: [Choice],
  hopefuls: [Hopeful],
}

spec fn Puzzle.winnable(self) -> [Needs] { @everyone.filter(it => is_within_reach(it, @prices)) }

// The choices and the hopefuls are what `cheapest` makes of the log and the prices.
spec fn Puzzle.is_faithful(self) -> Bool {
  are_numbered(@choices)
    and @choices.all_distinct(it => it.fix)
    and every it in @choices {
      is_usable(it.fix, @prices) and it.cost == costs.year_of(@prices.for_fix(it.fix))
    }
    and every needs in @winnable() { are_in_play(needs.objections, @choices) }
    and is_permutation(@hopefuls, @winnable().map(it => hopeful(@asking_rent, it, @choices)))
}

spec fn are_in_play(fixes: [Objection], choices: [Choice]) -> Bool {
  every fix in fixes { choices.any(it => it.fix == fix) }
}

proof fn covers_bit_by_bit(set: FixSet, other: FixSet, count: Int) {
  require other.is_among(count)
  claim set.covers(other) == every bit in 0..most_in_play {
    if bit < count and other.has(bit) { set.has(bit) }
  }
}

proof fn covers_as_its_fixes(
  set: FixSet,
  fixes: [Objection],
  needs: FixSet,
  objections: [Objection],
  choices: [Choice],
) {
  require are_numbered(choices) and set.stands_for(fixes, choices)
  require needs.is_among(choices.size) and needs.stands_for(objections, choices)
  require are_in_play(objections, choices)
  claim set.covers(needs) == every it in objections { fixes.has(it) }

  covers_bit_by_bit(set, needs, choices.size)
  prove every bit in 0..choices.size { choices[bit].bit == bit }
}

proof fn wins_as_its_set(puzzle: Puzzle, terms: Terms, set: FixSet) {
  require puzzle.is_faithful() and is_of_priced_fixes(terms, puzzle.asking_rent, puzzle.prices)
  require set.stands_for(terms.fixes, puzzle.choices)
  claim count_won(terms, puzzle.everyone) == won_by(set, terms.rent, puzzle.hopefuls)

  winnable = puzzle.winnable()
  prove every needs in puzzle.everyone {
    if wins(terms, needs) { is_within_reach(needs, puzzle.prices) }
  }

  prove count_won(terms, puzzle.everyone) == winnable.count(it => wins(terms, it))
  prove every needs in winnable {
    it = hopeful(puzzle.asking_rent, needs, puzzle.choices)
    wins(terms, needs) == (terms.rent <= it.limit and set.covers(it.needs))
  } by {
    covers_as_its_fixes(
      set,
      terms.fixes,
      set_of(needs.objections, puzzle.choices),
      needs.objections,
      puzzle.choices,
    )
  }

  prove winnable.count(it => wins(terms, it))
    == won_by(set, terms.rent, winnable.map(it => hopeful(puzzle.asking_rent, it, puzzle.choices)))
}

// An offer may also have fixes that aren't in play, or have one twice, which only adds to its cost.
proof fn costs_at_least_its_set(
  set: FixSet,
  fixes: [Objection],
  choices: [Choice],
  prices: Prices,
) {
  require choices.all_distinct(it => it.fix)
  require every it in choices {
    it.cost == costs.year_of(prices.for_fix(it.fix)) and (not set.has(it.bit) or fixes.has(it.fix))
  }

  claim cost_of(set, choices) <= fixes.sum(fix => costs.year_of(prices.for_fix(fix)))

  last = choices.last() else return
  rest = choices[..choices.size - 1]
  if fixes.find(last.fix) is some(at) {
    sum_without(fixes, at, fix => costs.year_of(prices.for_fix(fix)))
    costs_at_least_its_set(set, fixes.without(at), rest, prices)
  } else {
    costs_at_least_its_set(set, fixes, rest, prices)
  }
}

proof fn fixes_in_are_its_set(puzzle: Puzzle, terms: Terms, set: FixSet) {
  require puzzle.is_faithful() and terms.rent <= puzzle.asking_rent
  require is_permutation(
    terms.fixes,
    puzzle.choices.filter(it => set.has(it.bit)).map(it => it.fix),
  )
  claim is_of_priced_fixes(terms, puzzle.asking_rent, puzzle.prices)
  claim set.stands_for(terms.fixes, puzzle.choices)
  claim terms.fixes.sum(fix => costs.year_of(puzzle.prices.for_fix(fix)))
    == cost_of(set, puzzle.choices)
}

proof fn none_is_missed(puzzle: Puzzle, wanted: Int, best: Candidate?) {
  require puzzle.is_faithful()
  require beats_all_below(
    1 << puzzle.choices.size,
    best,
    puzzle.asking_rent,
    puzzle.hopefuls,
    puzzle.choices,
    wanted,
  )
  claim every other: Terms {
    if is_of_priced_fixes(other, puzzle.asking_rent, puzzle.prices)
        and count_won(other, puzzle.everyone) >= wanted {
      best is some(found)
        and found.cost <= first_year_cost(puzzle.asking_rent, other, puzzle.prices)
    }
  } by {
    set = set_of(other.fixes, puzzle.choices)
    wins_as_its_set(puzzle, other, set)
    costs_at_least_its_set(set, other.fixes, puzzle.choices, puzzle.prices)
  }
}

proof fn none_wins_the_unwinnable(asking_rent: Rent, everyone: [Needs], prices: Prices) {
  claim every other: Terms {
    if is_of_priced_fixes(other, asking_rent, prices) {
      count_won(other, everyone) <= everyone.count(it => is_within_reach(it, prices))
    }
  } by {
    prove every needs in everyone {
      if wins(other, needs) { is_within_reach(needs, prices) }
    }
  }
}

proof fn all_fixes_win_everyone(puzzle: Puzzle) {
  require puzzle.is_faithful()
  claim any set: FixSet {
    set.is_among(puzzle.choices.size) and won_by(set, 1, puzzle.hopefuls) == puzzle.winnable().size
  }

  all = FixSet { bits: u32((1 << puzzle.choices.size) - 1) }
  prove every it in puzzle.hopefuls { it.needs.is_among(puzzle.choices.size) }
  prove every it in puzzle.hopefuls { all.covers(it.needs) }
  prove all.is_among(puzzle.choices.size)
    and won_by(all, 1, puzzle.hopefuls) == puzzle.winnable().size
}
