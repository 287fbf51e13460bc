// Copying prices and marks from one of a landlord's apartments to another.
import server/backend { Tx, User }
import ../share/objections { Objection, is_fixable }
import ../share/pricing { Price, Prices }
import ./access
import ./prices { known_in_order }
import ./spelling { plain }
import ./state { State }

// An apartment to copy from. A re-let has the same address, so its lease tells them apart.
pub data Source { key id: Text, address: Text, leased_at: Moment? }

// The landlord's other apartments, newest first. Overviews would bring each one's whole log.
export query sources(user: User, db: State, id: Text) -> List<Source> {
  access.check_may_price(db, user.id, user.role, id)
  access.own_apartment_ids(db, user).filter(other => other != id).reversed().map(other => {
    Source {
      id: other,
      address: access.apartment(db, user, other).listing.address,
      leased_at: db.leases.get(other)?.closed_at,
    }
  })
}

// `added` is what the apartment got. `left_unmarked` has the fixes whose marks stayed behind, since
// they're in the offer that's out.
pub data Copied { added: Prices, left_unmarked: List<Objection> }

// This takes no `Seen`, since it only fills in what's blank when it arrives.
export mutation copy_prices(
  _: User,
  edit db: State,
  edit tx: Tx,
  id: Text,
  source_id: Text,
) -> Copied {
  access.check_may_price(db, tx.user_id, tx.role, id)
  access.check_may_price(db, tx.user_id, tx.role, source_id)
  access.check_vacant(db, id)
  copied = what_to_copy(db, id, source_id)
  for (fix, price) in copied.added.by_fix { db.prices.set(id, fix, price) }
  copied
}

fn what_to_copy(db: State, id: Str, source_id: Str) -> Copied {
  var by_fix = List<(Objection, Price)>(), left_unmarked = List<Objection>()
  for fix in known_in_order(db, id) {
    if not is_fixable(fix) or db.prices.get(id, fix) != Price {} { continue }
    var price = db.prices.get(source_id, fix)
    if price.wont_do and db.is_offering(id, plain(fix)) {
      price.wont_do = false
      left_unmarked.push(fix)
    }

    if price != Price {} { by_fix.push((fix, price)) }
  }

  Copied { added: Prices { by_fix }, left_unmarked }
}
