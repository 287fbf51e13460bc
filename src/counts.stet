// Proves that the landlord's count is the length of the callback list that saving would give. The
// page works out the one and the server the other. Nothing calls this code.
import calls { Seen }
import server/backend { Staff, Tx, User }
import ../share/matching { Terms, concede_the_same, wins }
import ../share/visitors { Visitor, prospects, won }
import ./callbacks { CallList }
import ./offers
import ./overviews
import ./state { State }

// `offers.save` and `callbacks.for_apartment` each claim when they succeed.
pub fn saving_lists_as_many_as_were_counted(
  landlord: User,
  agent: Staff,
  edit db: State,
  edit tx: Tx,
  id: Text,
  terms: Terms,
) -> Bool {
  claim if succeeds { result }

  shown = overviews.one(landlord, db, id)
  offers.save(landlord, edit db, edit tx, id, Seen.of(shown.offer.revision), terms)
  list = callbacks.for_apartment(agent, db, id)
  proof count_fits_list(db, shown.visitors, terms, list)
  won(terms, prospects(shown.visitors)) == list.waiting.size
}

// Both have the same visitors, in the same order, so they're the same length.
proof fn count_fits_list(db: State, shown: [Visitor], terms: Terms, list: CallList) {
  require overviews.are_as_logged(shown, db, list.id) and list.is_true_to(db)
  require db.leases.row(list.id) is none
  require db.offers.row(list.id)?.terms is some(saved) and concede_the_same(saved, terms)
  claim won(terms, prospects(shown)) == list.waiting.size

  counted = shown.filter(it => not it.said_no and wins(terms, it.needs)).map(it => it.number)
  called = list.waiting.map(entry => entry.number)
  prove every it in shown {
    db.is_listed(list.id, it.number) == (not it.said_no and wins(terms, it.needs))
  }

  prove every number in counted { called.has(number) }
  prove every number in called { counted.has(number) }
  same_members_sorted(counted, called, (a, b) => a < b)
  prove won(terms, prospects(shown)) == counted.size
}
