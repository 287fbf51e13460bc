// What both a landlord and an agent are shown of an apartment.
import server/backend { User }
import ./access
import ./account
import ./rows { Listing }
import ./state { State }

pub data Overview { key id: Text, listing: Listing, landlord: Text }

// Gives the newest apartment first.
export query list(user: User, db: State) -> List<Overview> {
  access.apartment_ids(db, user).reversed().map(id => overview(db, user, id))
}

export query one(user: User, db: State, id: Text) -> Overview { overview(db, user, id) }

fn overview(db: State, user: User, id: Str) -> Overview {
  apartment = access.apartment(db, user, id)
  Overview { id, listing: apartment.listing, landlord: account.name_of(db, apartment.landlord_id) }
}
