// What both a landlord and an agent are shown of an apartment. Nothing here reads a contact.
import json { Json }
import server/backend { User }
import ../share/matching { Terms }
import ../share/visitors { Visitor }
import ./access { Caller }
import ./account
import ./rows { Listing, Offer }
import ./state { State }

// What pages are sent of a saved Offer. Today that's all of it, but it's a type of its own so that
// a field that's added to the row isn't sent to anyone by accident.
pub data ShownOffer { revision: Int, terms: Terms?, saved_at: Moment, is_withdrawn_by_agency: Bool }

pub data Lease { visitor: Int, terms: Terms, signed_at: Moment }

pub data Overview {
  key id: Text,
  listing: Listing,
  landlord: Text,
  is_own: Bool,
  visitors: List<Visitor>,
  offer: ShownOffer,
  lease: Lease?,
}

pub Overview is Json

// All of the overview comes from the rows that are saved under its id.
pub spec fn Overview.is_as_saved(self, db: State, user_id: Str) -> Bool {
  lease = db.leases.row(@id)
  db.apartments.row(@id) is some(apartment)
    and @listing == apartment.listing
    and @landlord == (db.names.row(apartment.landlord_id) else "")
    and @is_own == (apartment.landlord_id == user_id)
    and are_as_logged(@visitors, db, @id)
    and @offer.is_as_saved(db, @id)
    and @lease?.visitor == lease?.visitor
    and @lease?.terms == lease?.terms
    and @lease?.signed_at == lease?.closed_at
}

pub spec fn ShownOffer.is_as_saved(self, db: State, id: Str) -> Bool {
  saved = db.offers.row(id) else Offer {}
  @revision == saved.revision
    and @terms == saved.terms
    and @saved_at == saved.saved_at
    and @is_withdrawn_by_agency == saved.is_withdrawn_by_agency
}

// Each of the apartment's visitors comes once, with their own needs and any final no.
pub spec fn are_as_logged(shown: [Visitor], db: State, id: Str) -> Bool {
  shown.strictly_sorted((a, b) => a.number < b.number)
    and every number: Int {
      if db.viewings.row((id, number)) is not none { shown.any(it => it.number == number) }
    }
    and every visitor in shown {
      db.viewings.row((id, visitor.number)) is some(viewing)
        and visitor.viewed_on == viewing.viewed_on
        and visitor.needs == viewing.needs
        and visitor.said_no == (db.final_noes.row((id, visitor.number)) is not none)
    }
}

pub spec fn are_all_they_may_see(shown: [Overview], db: State, user: User) -> Bool {
  shown.strictly_sorted((a, b) => a.id > b.id)
    and every id: Text {
      shown.any(it => it.id == id) == access.may_see(db, Caller.of(user), id)
    }
    and every apartment in shown { apartment.is_as_saved(db, user.id) }
}

// Gives the newest apartment first.
export query list(user: User, db: State) -> List<Overview> {
  claim succeeds and are_all_they_may_see(result, db, user)

  caller = Caller.of(user)
  access.apartment_ids(db, caller).reversed().map(id => overview(db, caller, id))
}

export query one(user: User, db: State, id: Text) -> Overview { overview(db, Caller.of(user), id) }

pub fn overview(db: State, caller: Caller, id: Str) -> Overview {
  claim succeeds == access.may_see(db, caller, id)
  claim if succeeds { result.id == id and result.is_as_saved(db, caller.id) }

  apartment = access.apartment(db, caller, id)
  Overview {
    id,
    listing: apartment.listing,
    landlord: account.name_of(db, apartment.landlord_id),
    is_own: caller.owns(apartment),
    visitors: visitors_of(db, id),
    offer: offer(db, id),
    lease: db.leases.get(id)
      .map(it => Lease { visitor: it.visitor, terms: it.terms, signed_at: it.closed_at }),
  }
}

pub fn offer(db: State, id: Str) -> ShownOffer {
  Offer { revision, terms, saved_at, is_withdrawn_by_agency } = db.offer(id)
  ShownOffer { revision, terms, saved_at, is_withdrawn_by_agency }
}

fn visitors_of(db: State, id: Str) -> List<Visitor> {
  claim are_as_logged(result, db, id)

  db.viewings.all().under(id).to_list().map((((_, number), viewing)) => {
    Visitor {
      number,
      viewed_on: viewing.viewed_on,
      needs: viewing.needs,
      said_no: db.final_noes.has((id, number)),
    }
  })
}
