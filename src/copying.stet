// Copying prices and marks from one of a landlord's apartments to another.
import server/backend { Tx, User }
import ../share/objections { Objection, is_fixable }
import ../share/pricing { Price, Prices }
import ./access { Caller }
import ./price_book { PriceBook }
import ./spelling { plain }
import ./state { State }

// An apartment to copy from. Several may have one address, so the rest tells them apart.
pub data Source { key id: Text, address: Text, description: Text, leased_at: Moment? }

spec fn is_theirs(db: State, user_id: Str, id: Str) -> Bool {
  db.apartments.row(id)?.landlord_id == user_id
}

pub spec fn are_their_others(shown: [Source], db: State, user_id: Str, id: Str) -> Bool {
  shown.strictly_sorted((a, b) => a.id > b.id)
    and every other: Text {
      shown.any(it => it.id == other) == (other != id and is_theirs(db, user_id, other))
    }
    and every source in shown {
      db.apartments.row(source.id)?.listing.address == source.address
        and db.apartments.row(source.id)?.listing.description == source.description
        and source.leased_at == db.leases.row(source.id)?.closed_at
    }
}

// The landlord's other apartments, newest first. Overviews would bring each one's whole log.
export query sources(user: User, db: State, id: Text) -> List<Source> {
  claim succeeds == is_theirs(db, user.id, id)
  claim if succeeds { are_their_others(result, db, user.id, id) }

  caller = Caller.of(user)
  access.check_may_price(db, caller, id)
  others = access.own_apartment_ids(db, caller).filter(other => other != id)
  others.reversed().map(other => Source {
    id: other,
    address: access.apartment(db, caller, other).listing.address,
    description: access.apartment(db, caller, other).listing.description,
    leased_at: db.leases.get(other)?.closed_at,
  })
}

// `added` is what the apartment got. `left_unmarked` has the fixes whose marks stayed behind, since
// they're in the offer that's out.
pub data Copied { added: Prices, left_unmarked: List<Objection> }

// A fix that this apartment could price, and that has neither a price nor a mark.
spec fn is_blank(db: State, id: Str, fix: Objection) -> Bool {
  db.knows(id, fix) and is_fixable(fix) and db.prices.row(id, plain(fix)) == Price {}
}

spec fn is_offered(db: State, id: Str, fix: Objection) -> Bool {
  db.offers.row(id)?.terms is some(terms) and terms.fixes.any(it => plain(it) == plain(fix))
}

// What a blank fix should get.
spec fn due(db: State, id: Str, source_id: Str, fix: Objection) -> Price {
  there = db.prices.row(source_id, plain(fix))
  Price { ..there, wont_do: there.wont_do and not is_offered(db, id, fix) }
}

spec fn gets_something(db: State, id: Str, source_id: Str, fix: Objection) -> Bool {
  is_blank(db, id, fix) and due(db, id, source_id, fix) != Price {}
}

spec fn loses_its_mark(db: State, id: Str, source_id: Str, fix: Objection) -> Bool {
  is_blank(db, id, fix) and db.prices.row(source_id, plain(fix)).wont_do and is_offered(db, id, fix)
}

// Each list has all the fixes that it should, once each, and no others.
pub spec fn Copied.is_right_for(self, db: State, id: Str, source_id: Str) -> Bool {
  @added.by_fix.strictly_sorted((a, b) => a.0 < b.0)
    and @left_unmarked.strictly_sorted((a, b) => a < b)
    and every entry in @added.by_fix {
      gets_something(db, id, source_id, entry.0) and entry.1 == due(db, id, source_id, entry.0)
    }
    and every fix in @left_unmarked { loses_its_mark(db, id, source_id, fix) }
    and every fix: Objection {
      if gets_something(db, id, source_id, fix) { @added.by_fix.any(it => it.0 == fix) }
    }
    and every fix: Objection {
      if loses_its_mark(db, id, source_id, fix) { @left_unmarked.has(fix) }
    }
}

// This takes no `Seen`, since it only fills in what's blank when it arrives.
export mutation copy_prices(
  _: User,
  edit db: State,
  edit tx: Tx,
  id: Text,
  source_id: Text,
) -> Copied {
  claim succeeds
    == (is_theirs(old db, tx.user_id, id)
      and is_theirs(old db, tx.user_id, source_id)
      and (old db).leases.row(id) is none)
  claim if fails { identical(db, old db) }

  // It saves what it says that it added, and no other price or mark.
  claim if succeeds { result.is_right_for(old db, id, source_id) }
  claim if succeeds {
    every entry in result.added.by_fix { db.prices.row(id, plain(entry.0)) == entry.1 }
  }

  claim if succeeds {
    every key: Text {
      db.prices.row(id, key) == (old db).prices.row(id, key)
        or result.added.by_fix.any(it => plain(it.0) == key)
    }
  }

  // It harms no price or mark that was there, nothing at the source, and nothing that agents see.
  claim identical(db, State { ..old db, prices: db.prices })
  claim every any_id: Text {
    every key: Text {
      if any_id != id or any_id == source_id or (old db).prices.row(any_id, key) != Price {} {
        db.prices.row(any_id, key) == (old db).prices.row(any_id, key)
      }
    }
  }

  caller = Caller.of_change(tx)
  access.check_may_price(db, caller, id)
  access.check_may_price(db, caller, source_id)
  access.check_vacant(db, id)
  copied = what_to_copy(db, id, source_id)
  save_all(edit db.prices, id, copied.added.by_fix)
  copied
}

fn save_all(edit book: PriceBook, id: Str, added: [(Objection, Price)]) {
  claim every any_id: Text {
    every key: Text {
      if any_id == id and added.any(it => plain(it.0) == key) {
        added.any(it => plain(it.0) == key and it.1 == book.row(id, key))
      } else {
        book.row(any_id, key) == (old book).row(any_id, key)
      }
    }
  }

  for done, (fix, price) in added {
    invariant every any_id: Text {
      every key: Text {
        if any_id == id and added[..done].any(it => plain(it.0) == key) {
          added[..done].any(it => plain(it.0) == key and it.1 == book.row(id, key))
        } else {
          book.row(any_id, key) == (old book).row(any_id, key)
        }
      }
    }

    book.set(id, fix, price)
  }
}

fn what_to_copy(db: State, id: Str, source_id: Str) -> Copied {
  claim result.is_right_for(db, id, source_id)

  var by_fix = List<(Objection, Price)>(), left_unmarked = List<Objection>()
  fixes = db.sorted_objections(id)
  for done, fix in fixes {
    invariant by_fix.strictly_sorted((a, b) => a.0 < b.0)
    invariant left_unmarked.strictly_sorted((a, b) => a < b)
    invariant every entry in by_fix { fixes[..done].has(entry.0) }
    invariant every earlier in left_unmarked { fixes[..done].has(earlier) }
    invariant every entry in by_fix {
      gets_something(db, id, source_id, entry.0) and entry.1 == due(db, id, source_id, entry.0)
    }

    invariant every earlier in left_unmarked { loses_its_mark(db, id, source_id, earlier) }
    invariant every earlier in fixes[..done] {
      if gets_something(db, id, source_id, earlier) { by_fix.any(it => it.0 == earlier) }
    }

    invariant every earlier in fixes[..done] {
      if loses_its_mark(db, id, source_id, earlier) { left_unmarked.has(earlier) }
    }

    if not is_fixable(fix) or db.prices.get(id, fix) != Price {} { continue }
    var price = db.prices.get(source_id, fix)
    if price.wont_do and db.is_offering(id, plain(fix)) {
      price.wont_do = false
      left_unmarked.push(fix)
    }

    if price != Price {} { by_fix.push((fix, price)) }
  }

  Copied { added: Prices { by_fix }, left_unmarked }
}
