// A landlord's prices and marks of "Won't do". They're no part of an overview or an offer, since
// agents are sent those.
import calls { Edit }
import server/backend { Tx, User }
import ../share/objections { Objection, is_fixable }
import ../share/pricing { Price, Prices }
import ./access { Caller }
import ./spelling { plain }
import ./state { State }

const changed_elsewhere = "That price was changed in another window. Check it, and try again."

// Each fix that has a price or a mark comes once, spelled as it now is in the checklist, the log or
// the offer.
pub spec fn are_as_saved(shown: Prices, db: State, id: Str) -> Bool {
  shown.by_fix.strictly_sorted((a, b) => a.0 < b.0)
    and every entry in shown.by_fix {
      db.knows(id, entry.0) and entry.1 == db.prices.row(id, plain(entry.0)) and entry.1 != Price {}
    }
    and every fix: Objection {
      if db.knows(id, fix) {
        plain(fix) returns _
          and (db.prices.row(id, plain(fix)) == Price {} or shown.by_fix.any(it => it.0 == fix))
      }
    }
}

export query list(user: User, db: State, id: Text) -> Prices {
  claim succeeds == (db.apartments.row(id)?.landlord_id == user.id)
  claim if succeeds { are_as_saved(result, db, id) }

  access.check_may_price(db, Caller.of(user), id)
  var by_fix = List<(Objection, Price)>()
  fixes = db.sorted_objections(id)
  for done, fix in fixes {
    invariant by_fix.strictly_sorted((a, b) => a.0 < b.0)
    invariant every entry in by_fix { fixes[..done].has(entry.0) }
    invariant every earlier in fixes[..done] {
      plain(earlier) returns _
        and (db.prices.row(id, plain(earlier)) == Price {} or by_fix.any(it => it.0 == earlier))
    }

    price = db.prices.get(id, fix)
    if price != Price {} { by_fix.push((fix, price)) }
  }

  Prices { by_fix }
}

// allow(mass-assignment): every field of a Price is the landlord's to set.
export mutation set(
  _: User,
  edit db: State,
  edit tx: Tx,
  id: Text,
  fix: Objection,
  change: Edit<Price>,
) -> Price {
  claim if succeeds { db.prices.get(id, fix) == result }

  // It leaves alone the offer, all else that agents see, and every other price.
  claim identical(db, State { ..old db, prices: db.prices })
  claim every other_id: Text {
    every other: Text {
      (other_id == id and other == plain(fix))
        or db.prices.row(other_id, other) == (old db).prices.row(other_id, other)
    }
  }

  access.check_may_price(db, Caller.of_change(tx), id)
  access.check_vacant(db, id)
  if not is_fixable(fix) {
    fail calls.invalid("“{fix}” isn't something that an offer can fix.")
  }

  if not db.known_objections(id).has(fix) {
    fail calls.invalid("No viewing has the objection “{fix}” now.")
  }

  price = change.over(db.prices.get(id, fix), changed_elsewhere)
  if price.wont_do and db.is_offering(id, plain(fix)) {
    fail calls.invalid(
      "This fix is in the offer that's out. Save an offer without it, or withdraw yours, first."
    )
  }

  db.prices.set(id, fix, price)
  price
}
