// What both a landlord and an agent are shown of an apartment. Nothing here reads a contact.
import time
import server/backend { User }
import ../share/matching { Needs, Terms }
import ./access
import ./account
import ./rows { Listing }
import ./state { State }

pub data Visitor { key number: Int, viewed_on: time.Date, needs: Needs, said_no: Bool }

// `terms` is none while nothing is on offer.
pub data Offer { revision: Int, terms: Terms?, saved_at: Moment }

pub data Lease { visitor: Int, terms: Terms, signed_at: Moment }

pub data Overview {
  key id: Text,
  listing: Listing,
  landlord: Text,
  is_own: Bool,
  visitors: List<Visitor>,
  offer: Offer,
  lease: Lease?,
}

// Gives the newest apartment first.
export query list(user: User, db: State) -> List<Overview> {
  access.apartment_ids(db, user).reversed().map(id => overview(db, user, id))
}

export query one(user: User, db: State, id: Text) -> Overview { overview(db, user, id) }

pub fn overview(db: State, user: User, id: Str) -> Overview {
  apartment = access.apartment(db, user, id)
  Overview {
    id,
    listing: apartment.listing,
    landlord: account.name_of(db, apartment.landlord_id),
    is_own: access.owns(user, apartment),
    visitors: visitors(db, id),
    offer: offer(db, id),
    lease: db.leases.get(id)
      .map(it => Lease { visitor: it.visitor, terms: it.terms, signed_at: it.closed_at }),
  }
}

pub fn offer(db: State, id: Str) -> Offer {
  saved = db.offer(id)
  Offer { revision: saved.revision, terms: saved.terms, saved_at: saved.saved_at }
}

fn visitors(db: State, id: Str) -> List<Visitor> {
  db.viewings.all().under(id).map(row => {
    (number, viewing) = (row.key().1, row.value())
    Visitor {
      number,
      viewed_on: viewing.viewed_on,
      needs: viewing.needs,
      said_no: db.refusals.has((id, number)),
    }
  })
}
