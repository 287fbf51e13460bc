// The sums behind trying out an offer. Each takes the needs of the visitors who may still sign.
import ../../share/matching { Needs, Terms, stretched, tidied, wins }
import ../../share/money { Rent }
import ../../share/objections { Objection, is_fixable }
import ../../share/pricing { Prices }
import ../../share/visitors { won }
import ./standings

// `gain` is how many more visitors the offer would win if it fixed this too.
pub data Hurdle { key objection: Objection, raised_by: Int, gain: Int }

// Gives the most common first. `also` has any to list even if nobody who's left has raised them.
pub fn hurdles(terms: Terms, everyone: [Needs], also: [Objection] = []) -> List<Hurdle> {
  var found = List<Hurdle>()
  for objection in Set.of(everyone.flat_map(needs => needs.objections) + also) {
    found.push(Hurdle {
      objection,
      raised_by: everyone.count(needs => needs.objections.has(objection)),
      gain: gain(terms, everyone, objection),
    })
  }

  found.sorted_by(hurdle => (-hurdle.raised_by, hurdle.objection[..]))
}

fn gain(terms: Terms, everyone: [Needs], objection: Objection) -> Int {
  if not is_fixable(objection) { return 0 }
  with_fix = Terms { rent: terms.rent, fixes: terms.fixes + [objection] }
  won(with_fix, everyone) - won(terms, everyone)
}

pub type Obstacle = rent | objection(Objection)

// What stops the most visitors from taking the apartment as it's listed, and how many it stops.
pub fn main_obstacle(asking_rent: Rent, everyone: [Needs]) -> (Obstacle, Int)? {
  top = copy hurdles(Terms { rent: asking_rent, fixes: [] }, everyone).first()
  priced_out = everyone.count(needs => needs.limit < asking_rent)
  if priced_out > (top?.raised_by else 0) { return (:rent, priced_out) }
  top.map(hurdle => (Obstacle.objection(hurdle.objection), hurdle.raised_by))
}

pub data Suggestion { key title: Text, terms: Terms }

// Up to three offers to start from, each of which wins someone without a fix that's marked.
pub fn suggestions(
  asking_rent: Rent,
  everyone: [Needs],
  prices: Prices = Prices {},
) -> List<Suggestion> {
  as_listed = Terms { rent: asking_rent, fixes: [] }
  winnable = standings.winnable(everyone, prices)
  if winnable.is_empty() { return [] }

  for_one = winnable.map(needs => stretched(as_listed, needs))
  var for_all = copy as_listed
  for needs in winnable { for_all = stretched(for_all, needs) }

  var found = List<Suggestion>()
  suggest(
    edit found,
    "Highest rent",
    for_one.min_by(it => (-it.rent, it.fixes.size, -won(it, everyone))),
  )
  suggest(
    edit found,
    "Least work",
    for_one.min_by(it => (it.fixes.size, -it.rent, -won(it, everyone))),
  )
  suggest(edit found, "Most visitors", for_all)
  found
}

fn suggest(edit found: List<Suggestion>, title: Str, best: read Terms?) {
  terms = tidied(best else return)
  if not found.any(it => it.terms == terms) { found.push(Suggestion { title, terms }) }
}
