// Adding apartments and looking after their listings, which is the agents' job.
import calls { Edit, Seen }
import server/backend { Staff, Tx }
import ../share/fingerprints { fingerprint }
import ../share/money { dollars }
import ./access { Caller }
import ./overviews
import ./roles { is_agent }
import ./rows { Apartment, Offer }
import ./state { State }

pub type Listing = rows.Listing

// Returns the new apartment's id.
export mutation add(
  _: Staff,
  edit db: State,
  edit tx: Tx,
  listing: Listing,
  landlord_id: Text,
) -> Text {
  check_is_landlord(tx, landlord_id)
  id = tx.new_id()
  db.apartments.insert(id, Apartment { landlord_id, listing })
  id
}

export mutation update(agent: Staff, edit db: State, id: Text, change: Edit<Listing>) -> Listing {
  var apartment = access.apartment(db, Caller.of_staff(agent), id)
  apartment.listing = change.over(apartment.listing)
  if db.leases.get(id)?.terms.rent is some(rent) and rent > apartment.listing.asking_rent {
    fail calls.invalid(
      "This apartment is leased at {dollars(rent)}. Its asking rent can't go below that.",
      field: "asking_rent",
    )
  }

  if db.offer(id).terms is some(terms) and terms.rent > apartment.listing.asking_rent {
    fail calls.invalid(
      "That's below the landlord's offer of {dollars(terms.rent)}. Ask them to lower it first.",
      field: "asking_rent",
    )
  }

  db.apartments.put(id, apartment)
  apartment.listing
}

// For an apartment that was given to the wrong account.
export mutation reassign(_: Staff, edit db: State, edit tx: Tx, id: Text, landlord_id: Text) {
  caller = Caller.of_change(tx)
  var apartment = access.apartment(db, caller, id)
  access.check_may_reassign(caller)
  check_is_landlord(tx, landlord_id)
  offer = db.offer(id)
  if offer.terms is not none or db.leases.has(id) {
    fail calls.invalid("The landlord can't be changed while there's an offer or a lease.")
  }

  // The notice of a withdrawal is only for the landlord whose offer it was.
  if offer.is_withdrawn_by_agency and landlord_id != apartment.landlord_id {
    db.offers.put(id, Offer { revision: offer.revision + 1, is_withdrawn_by_agency: false })
  }

  if landlord_id != apartment.landlord_id { db.prices.erase(id) }
  apartment.landlord_id = landlord_id
  db.apartments.put(id, apartment)
}

// `seen` is the fingerprint of the overview that was shown, since that has the whole log in it.
export mutation delete(_: Staff, edit db: State, edit tx: Tx, id: Text, seen: Seen<Text>) {
  caller = Caller.of_change(tx)
  seen.check_unchanged(fingerprint(overviews.overview(db, caller, id)))
  access.check_may_delete(db, caller, id)
  db.leases.remove(id)
  numbers = db.visitor_numbers(id)
  for done, number in numbers {
    invariant every left: Int {
      db.viewings.row((id, left)) is none or numbers[done..].has(left)
    }

    db.forget_visitor(id, number)
  }

  db.prices.erase(id)
  db.offers.remove(id)
  db.apartments.remove(id)
}

fn check_is_landlord(tx: Tx, id: Str) {
  if tx.members.get(id) is some(member) and not is_agent(member.role) and not member.disabled {
    return
  }

  fail calls.invalid("Choose one of the landlords.", field: "landlord_id")
}
