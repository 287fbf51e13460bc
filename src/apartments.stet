// Adding apartments and looking after their listings, which is the agents' job.
import calls { Edit }
import server/backend { Staff, Tx, User }
import ../share/money { dollars }
import ./access
import ./roles { is_agent }
import ./rows { Apartment }
import ./state { State }

pub type Listing = rows.Listing

// Returns the new apartment's id.
export mutation add(
  _: Staff,
  edit db: State,
  edit tx: Tx,
  listing: Listing,
  landlord_id: Text,
) -> Text {
  is_landlord = tx.members.get(landlord_id) is some(member)
    and not is_agent(member.role)
    and not member.disabled
  if not is_landlord {
    fail calls.invalid("Choose one of the landlords.", field: "landlord_id")
  }

  id = tx.new_id()
  db.apartments.insert(id, Apartment { landlord_id, listing })
  id
}

export mutation update(agent: Staff, edit db: State, id: Text, change: Edit<Listing>) -> Listing {
  var apartment = access.apartment(db, User.of_staff(agent), id)
  apartment.listing = change.over(apartment.listing)
  if db.offer(id).terms is some(terms) and terms.rent > apartment.listing.asking_rent {
    fail calls.invalid(
      "That's below the landlord's offer of {dollars(terms.rent)}. Ask them to lower it first.",
      field: "asking_rent",
    )
  }

  db.apartments.put(id, apartment)
  apartment.listing
}
