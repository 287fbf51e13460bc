// Finds the offer that wins enough visitors for the lowest first-year cost. It tries every set of
// the fixes in play, each at the highest rent at which it wins enough.
part cheapest_proofs

import text_search
import ../../share/matching { Needs, Terms, wins }
import ../../share/money { Rent }
import ../../share/objections { Objection, is_fixable }
import ../../share/pricing { Prices }
import ./costs { first_year_cost, yearly_cut }
import ./standings

// Each one more would double the search.
pub const most_in_play = 16

pub type Wanted = Int where it >= 1

pub data Bargain { terms: Terms, cost: Int, won: Int }

pub type Answer = found(Bargain) | most_is(Int) | too_many_fixes(Int)

// An offer that the landlord could make, with only fixes that they've priced and not marked.
pub spec fn is_of_priced_fixes(terms: Terms, asking_rent: Rent, prices: Prices) -> Bool {
  terms.rent <= asking_rent and are_priced(terms.fixes, prices)
}

pub spec fn are_priced(fixes: [Objection], prices: Prices) -> Bool {
  every fix in fixes {
    price = prices.for_fix(fix)
    is_fixable(fix) and not price.wont_do and (price.once is not none or price.monthly is not none)
  }
}

pub spec fn is_in_play(fix: Objection, everyone: [Needs], prices: Prices) -> Bool {
  any needs in everyone {
    needs.objections.has(fix) and are_priced(needs.objections, prices)
  }
}

// There are at least `count` different fixes in play.
pub spec fn has_in_play(count: Int, everyone: [Needs], prices: Prices) -> Bool {
  any fixes: List<Objection> {
    fixes.size == count
      and fixes.all_distinct(fix => fix)
      and every fix in fixes { is_in_play(fix, everyone, prices) }
  }
}

pub spec fn count_won(terms: Terms, everyone: [Needs]) -> Int {
  everyone.count(needs => wins(terms, needs))
}

// `everyone` has the needs of the visitors who may still sign.
pub fn cheapest(asking_rent: Rent, everyone: [Needs], prices: Prices, wanted: Wanted) -> Answer {
  claim if result is :found(best) {
    is_of_priced_fixes(best.terms, asking_rent, prices)
      and best.won == count_won(best.terms, everyone)
      and best.won >= wanted
      and best.cost == first_year_cost(asking_rent, best.terms, prices)
  }

  claim if result is :found(best) {
    every other: Terms {
      if is_of_priced_fixes(other, asking_rent, prices) and count_won(other, everyone) >= wanted {
        first_year_cost(asking_rent, other, prices) >= best.cost
      }
    }
  }

  claim if result is :most_is(most) {
    most < wanted and every other: Terms {
      if is_of_priced_fixes(other, asking_rent, prices) { count_won(other, everyone) <= most }
    }
  }

  claim if result is :most_is(most) {
    most == everyone.count(it => are_priced(it.objections, prices))
  }

  claim if result is :too_many_fixes(count) { count > 16 and has_in_play(count, everyone, prices) }

  winnable = everyone.filter(needs => is_within_reach(needs, prices))
  in_play = raised_by(winnable).reversed()
  prove in_play.all_distinct(fix => fix)
    and every fix in in_play { is_in_play(fix, everyone, prices) }
  if in_play.size > most_in_play { return :too_many_fixes(in_play.size) }

  choices = choices_of(in_play, prices)
  hopefuls = hopefuls_of(asking_rent, winnable, choices)
  spec puzzle = Puzzle { asking_rent, everyone, prices, choices, hopefuls }
  prove puzzle.is_faithful()
  found = search(asking_rent, hopefuls, choices, wanted)
  proof none_is_missed(puzzle, wanted, found)
  best = found else {
    proof all_fixes_win_everyone(puzzle)
    proof none_wins_the_unwinnable(asking_rent, everyone, prices)
    proof count_same(
      everyone,
      it => is_within_reach(it, prices),
      it => are_priced(it.objections, prices),
    )
    return :most_is(winnable.size)
  }

  terms = Terms { rent: best.rent, fixes: fixes_in(best.fixes, choices) }
  proof fixes_in_are_its_set(puzzle, terms, best.fixes)
  proof wins_as_its_set(puzzle, terms, best.fixes)
  :found(Bargain { terms, cost: best.cost, won: best.won })
}

// The unpriced fixes of the visitors whom nothing else rules out.
pub fn worth_pricing(everyone: [Needs], prices: Prices) -> List<Objection> {
  raised_by(standings.winnable(everyone, prices)).filter(fix => not prices.for_fix(fix).is_priced())
}

fn is_usable(fix: Str, prices: Prices) -> Bool {
  is_fixable(fix) and prices.for_fix(fix).is_priced() and not prices.rules_out(fix)
}

fn is_within_reach(needs: Needs, prices: Prices) -> Bool {
  needs.objections.all(fix => is_usable(fix, prices))
}

// Gives each objection once, in alphabetical order.
fn raised_by(visitors: [Needs]) -> List<Objection> {
  claim every fix: Objection {
    result.has(fix) == visitors.any(it => it.objections.has(fix))
  }

  claim result.all_distinct(fix => fix)

  raised = Set.of(visitors.flat_map(needs => needs.objections)).into_list()
  raised.sorted_by(fix => (text_search.fold(fix), Text(fix)))
}

// ## Sets of fixes

type Bit = Int where 0 <= it < most_in_play

// A fix in play. The earlier it is in the alphabet, the higher its bit.
data Choice { bit: Bit, fix: Objection, cost: Int }

fn choices_of(in_play: [Objection], prices: Prices) -> List<Choice> {
  require in_play.size <= most_in_play
  claim result.size == in_play.size and are_numbered(result)
  claim every at, it in result {
    it.fix == in_play[at] and it.cost == costs.year_of(prices.for_fix(it.fix))
  }

  List.filled_by(in_play.size, bit => {
    Choice { bit, fix: in_play[bit], cost: prices.for_fix(in_play[bit]).first_year() }
  })
}

data FixSet { bits: u32 }

fn FixSet.has(self, bit: Bit) -> Bool { ((@bits >> bit) & 1) == 1 }

fn FixSet.covers(self, other: FixSet) -> Bool { (@bits & other.bits) == other.bits }

fn FixSet.adding(self, added: Bit) -> FixSet {
  claim every bit in 0..most_in_play { result.has(bit) == (bit == added or @has(bit)) }
  claim if @is_among(added) { result.is_among(added + 1) }

  FixSet { bits: @bits | (u32(1) << added) }
}

fn set_of(fixes: [Objection], choices: [Choice]) -> FixSet {
  proved require are_numbered(choices)
  claim result.is_among(choices.size) and result.stands_for(fixes, choices)

  var set = FixSet { bits: 0 }
  for done, choice in choices {
    invariant set.is_among(done)
    invariant every bit in 0..most_in_play {
      set.has(bit) == (bit < done and fixes.has(choices[bit].fix))
    }

    if fixes.has(choice.fix) { set = set.adding(choice.bit) }
  }

  set
}

fn fixes_in(set: FixSet, choices: [Choice]) -> List<Objection> {
  claim is_permutation(result, choices.filter(it => set.has(it.bit)).map(it => it.fix))

  choices.filter(it => set.has(it.bit)).map(it => it.fix).sorted()
}

// ## The search

// Someone whom priced fixes could win. Their limit is no more than the asking rent.
data Hopeful { limit: Rent, needs: FixSet }

// Gives the highest limit first.
fn hopefuls_of(asking_rent: Rent, winnable: [Needs], choices: [Choice]) -> List<Hopeful> {
  proved require are_numbered(choices)
  claim is_permutation(result, winnable.map(it => hopeful(asking_rent, it, choices)))
  claim are_in_order(result, asking_rent)

  winnable.map(it => hopeful(asking_rent, it, choices)).sorted_by(it => -it.limit)
}

fn hopeful(asking_rent: Rent, needs: Needs, choices: [Choice]) -> Hopeful {
  proved require are_numbered(choices)

  Hopeful { limit: min(needs.limit, asking_rent), needs: set_of(needs.objections, choices) }
}

data Candidate { rent: Rent, fixes: FixSet, cost: Int, won: Int }

// The lowest is the best. Of two sets of one size, the one with higher bits is first in the
// alphabet.
fn Candidate.rank(self) -> (Int, Int, Int, Int, Int) {
  (@cost, -@won, -@rent, @fixes.bits.count_ones(), -Int(@fixes.bits))
}

fn search(asking_rent: Rent, hopefuls: [Hopeful], choices: [Choice], wanted: Wanted) -> Candidate? {
  proved require are_numbered(choices) and are_in_order(hopefuls, asking_rent)
  claim if result is some(found) { found.is_true(asking_rent, hopefuls, choices, wanted) }
  claim beats_all_below(1 << choices.size, result, asking_rent, hopefuls, choices, wanted)

  var best: Candidate? = none
  for bits in 0..(u32(1) << choices.size) {
    invariant if best is some(found) { found.is_true(asking_rent, hopefuls, choices, wanted) }
    invariant beats_all_below(bits, best, asking_rent, hopefuls, choices, wanted)

    fixes = FixSet { bits }
    rent = highest_rent(hopefuls, fixes, wanted) else continue
    candidate = Candidate {
      rent,
      fixes,
      cost: yearly_cut(asking_rent, rent)
        + choices.sum(it => if fixes.has(it.bit) { it.cost } else { 0 }),
      won: hopefuls.count(it => rent <= it.limit and fixes.covers(it.needs)),
    }

    if best is some(so_far) and so_far.rank() <= candidate.rank() { continue }
    best = candidate
  }

  best
}

// The highest at which these fixes win enough visitors.
fn highest_rent(hopefuls: [Hopeful], fixes: FixSet, wanted: Wanted) -> Rent? {
  proved require are_highest_first(hopefuls)
  claim if result is some(highest) { hopefuls.any(it => it.limit == highest) }
  claim every rent: Rent {
    (won_by(fixes, rent, hopefuls) >= wanted) == (result is some(highest) and rent <= highest)
  }

  var covered = 0
  for at, it in hopefuls {
    invariant covered < wanted and covered == hopefuls[..at].count(h => fixes.covers(h.needs))

    if fixes.covers(it.needs) { covered += 1 }
    if covered == wanted {
      prove every rent: Rent {
        (won_by(fixes, rent, hopefuls) >= wanted) == (rent <= it.limit)
      } by {
        is_highest_rent(hopefuls, fixes, at, rent)
      }

      return it.limit
    }
  }

  none
}
