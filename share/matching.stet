// Whom an offer wins back. The landlord's trial and the agents' callback list both ask here, so
// they can't disagree.
import ./money { Rent }
import ./objections { Objection }

pub type Objections = List<Objection> where it.size <= 50, "Keep it to 50 objections."

// All that stands between a visitor and a lease. `limit` is the most that they would pay.
pub data Needs { limit: Rent, objections: Objections }

// What a landlord would concede. `fixes` has the objections that they'd put right.
pub data Terms { rent: Rent, fixes: List<Objection> }

pub fn wins(terms: Terms, needs: Needs) -> Bool {
  claim result
    == (terms.rent <= needs.limit
      and every objection in needs.objections { terms.fixes.has(objection) })

  terms.rent <= needs.limit and needs.objections.all(objection => terms.fixes.has(objection))
}

// A landlord never loses a visitor by lowering the rent or fixing more.
pub proof fn conceding_loses_nobody(terms: Terms, better: Terms, needs: Needs) {
  require better.rent <= terms.rent and every fix in terms.fixes { better.fixes.has(fix) }
  claim if wins(terms, needs) { wins(better, needs) }
}

// Adds to `terms` just what it takes to win this visitor too.
pub fn stretched(terms: Terms, needs: Needs) -> Terms {
  claim wins(result, needs)
  claim result.rent == min(terms.rent, needs.limit)
  claim every fix in terms.fixes { result.fixes.has(fix) }
  claim every fix in result.fixes { terms.fixes.has(fix) or needs.objections.has(fix) }

  missing = needs.objections.filter(objection => not terms.fixes.has(objection))
  Terms { rent: min(terms.rent, needs.limit), fixes: copy terms.fixes + missing }
}

// Sorts the fixes and drops repeats, so that two offers that concede the same are equal.
pub fn tidied(terms: Terms) -> Terms {
  claim concede_the_same(result, terms)
  claim result.fixes.strictly_sorted((a, b) => a < b)

  var fixes = List<Objection>()
  in_order = terms.fixes.sorted()
  for at, fix in in_order {
    invariant fixes.strictly_sorted((a, b) => a < b) and fixes.last() == in_order[..at].last()

    if fixes.last() != fix { fixes.push(fix) }
  }

  Terms { rent: terms.rent, fixes }
}

pub spec fn concede_the_same(a: Terms, b: Terms) -> Bool {
  a.rent == b.rent
    and every fix in a.fixes { b.fixes.has(fix) }
    and every fix in b.fixes { a.fixes.has(fix) }
}

pub proof fn tidying_wins_the_same_visitors(terms: Terms, needs: Needs) {
  claim wins(tidied(terms), needs) == wins(terms, needs)
}

// Otherwise, ticking the same fixes in another order would stop the calls that agents are making.
pub proof fn same_concessions_tidy_alike(a: Terms, b: Terms) {
  claim (tidied(a) == tidied(b)) == concede_the_same(a, b)

  if concede_the_same(a, b) {
    same_members_sorted(tidied(a).fixes, tidied(b).fixes, (x, y) => x < y)
  }
}
