// Finds the offer that wins enough visitors for the lowest first-year cost. It tries every set of
// the fixes in play, each at the highest rent at which it wins enough.
import text_search
import ../../share/matching { Needs, Terms }
import ../../share/money { Rent }
import ../../share/objections { Objection, is_fixable }
import ../../share/pricing { Prices }
import ./costs { yearly_cut }
import ./trial

// Each one more would double the search.
pub const most_in_play = 16

pub type Wanted = Int where it >= 1

pub data Bargain { terms: Terms, cost: Int, won: Int }

pub type Answer = found(Bargain) | most_is(Int) | too_many_fixes(Int)

// `everyone` has the needs of the visitors who may still sign.
pub fn cheapest(asking_rent: Rent, everyone: [Needs], prices: Prices, wanted: Wanted) -> Answer {
  winnable = everyone.filter(needs => needs.objections.all(fix => is_usable(fix, prices)))
  in_play = raised_by(winnable).reversed()
  if in_play.size > most_in_play { return :too_many_fixes(in_play.size) }

  choices = List.filled_by(in_play.size, bit => {
    Choice { bit, fix: in_play[bit], cost: prices.for_fix(in_play[bit]).first_year() }
  })

  hopefuls = winnable
    .map(it => Hopeful { limit: min(it.limit, asking_rent), needs: set_of(it.objections, choices) })
    .sorted_by(it => -it.limit)
  best = search(asking_rent, hopefuls, choices, wanted) else return :most_is(winnable.size)
  fixes = choices.filter(it => best.fixes.has(it)).map(it => it.fix)
  :found(Bargain {
    terms: matching.tidied(Terms { rent: best.rent, fixes }),
    cost: best.cost,
    won: best.won,
  })
}

// The unpriced fixes of the visitors whom nothing else rules out.
pub fn worth_pricing(everyone: [Needs], prices: Prices) -> List<Objection> {
  raised_by(
    everyone.filter(it => trial.is_winnable(it) and not trial.needs_a_marked_fix(it, prices))
  ).filter(fix => not prices.for_fix(fix).is_priced())
}

fn is_usable(fix: Str, prices: Prices) -> Bool {
  is_fixable(fix) and prices.for_fix(fix).is_priced() and not prices.rules_out(fix)
}

// Gives each objection once, in alphabetical order.
fn raised_by(visitors: [Needs]) -> List<Objection> {
  raised = Set.of(visitors.flat_map(needs => needs.objections)).map(fix => fix)
  raised.sorted_by(fix => (text_search.fold(fix), Text(fix)))
}

// ## The search

type Bit = Int where 0 <= it < most_in_play

// A fix in play. The earlier it is in the alphabet, the higher its bit.
data Choice { bit: Bit, fix: Objection, cost: Int }

data FixSet { bits: u32 }

fn FixSet.has(self, choice: Choice) -> Bool { ((@bits >> choice.bit) & 1) == 1 }

fn FixSet.covers(self, other: FixSet) -> Bool { (@bits & other.bits) == other.bits }

fn set_of(fixes: [Objection], choices: [Choice]) -> FixSet {
  var bits: u32 = 0
  for choice in choices {
    if fixes.has(choice.fix) { bits |= u32(1) << choice.bit }
  }

  FixSet { bits }
}

// Someone whom priced fixes could win. Their limit is no more than the asking rent.
data Hopeful { limit: Rent, needs: FixSet }

data Candidate { rent: Rent, fixes: FixSet, cost: Int, won: Int }

// The lowest is the best. Of two sets of one size, the one with higher bits is first in the
// alphabet.
fn Candidate.rank(self) -> (Int, Int, Int, Int, Int) {
  (@cost, -@won, -@rent, @fixes.bits.count_ones(), -Int(@fixes.bits))
}

fn search(asking_rent: Rent, hopefuls: [Hopeful], choices: [Choice], wanted: Wanted) -> Candidate? {
  var best: Candidate? = none
  for bits in 0..(u32(1) << choices.size) {
    fixes = FixSet { bits }
    rent = highest_rent(hopefuls, fixes, wanted) else continue
    candidate = Candidate {
      rent,
      fixes,
      cost: yearly_cut(asking_rent, rent)
        + choices.sum(it => if fixes.has(it) { it.cost } else { 0 }),
      won: hopefuls.count(it => rent <= it.limit and fixes.covers(it.needs)),
    }

    if best is some(so_far) and so_far.rank() <= candidate.rank() { continue }
    best = candidate
  }

  best
}

// The highest at which these fixes win enough visitors, who come with the highest limit first.
fn highest_rent(hopefuls: [Hopeful], fixes: FixSet, wanted: Wanted) -> Rent? {
  var won = 0
  for hopeful in hopefuls {
    if fixes.covers(hopeful.needs) { won += 1 }
    if won == wanted { return hopeful.limit }
  }

  none
}
