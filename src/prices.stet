// A landlord's prices and marks of "Won't do". They're no part of an overview or an offer, since
// agents are sent those.
import calls { Edit }
import server/backend { Tx, User }
import ../share/objections { Objection, is_fixable }
import ../share/pricing { Price, Prices }
import ./access
import ./spelling { plain }
import ./state { State }

const changed_elsewhere = "That price was changed in another window. Check it, and try again."

// Each fix is spelled as it now is in the checklist, the log or the offer.
export query list(user: User, db: State, id: Text) -> Prices {
  access.check_may_price(db, user.id, user.role, id)
  fixes = db.known_objections(id).map(fix => fix).sorted()
  Prices {
    by_fix: fixes.map(fix => (fix, db.prices.get(id, fix))).filter(entry => entry.1 != Price {}),
  }
}

// allow(mass-assignment): every field of a Price is the landlord's to set.
export mutation set(
  _: User,
  edit db: State,
  edit tx: Tx,
  id: Text,
  fix: Objection,
  change: Edit<Price>,
) -> Price {
  access.check_may_price(db, tx.user_id, tx.role, id)
  access.check_vacant(db, id)
  if not is_fixable(fix) {
    fail calls.invalid("“{fix}” isn't something that an offer can fix.")
  }

  if not db.known_objections(id).has(fix) {
    fail calls.invalid("No viewing has the objection “{fix}” now.")
  }

  price = change.over(db.prices.get(id, fix), changed_elsewhere)
  if price.wont_do and db.is_offering(id, plain(fix)) {
    fail calls.invalid(
      "This fix is in the offer that's out. Save an offer without it, or withdraw yours, first."
    )
  }

  db.prices.set(id, fix, price)
  price
}
