// Who may see and do what. Queries and mutations get their rows from these functions, and don't
// test the user themselves. An export that's only for agents takes `Staff`.
import calls
import server/backend { Tx, User }
import server/private_rows { Private }
import ./roles { Role, is_agent }
import ./rows { Apartment, Contact, Viewing }
import ./state { State }

const no_apartment = "We can't find that apartment."

pub spec fn may_see(db: State, user: User, id: Str) -> Bool {
  db.apartments.row(id) is some(row)
    and (user.role >= Role.agent.rank() or row.landlord_id == user.id)
}

// The ids of the apartments that `user` may see, oldest first.
pub fn apartment_ids(db: State, user: User) -> List<Text> {
  claim every id: Text { result.has(id) == may_see(db, user, id) }
  claim result.strictly_sorted((a, b) => a < b)

  if is_agent(user.role) { db.apartments.all().keys() } else { own_apartment_ids(db, user) }
}

pub fn own_apartment_ids(db: State, user: User) -> List<Text> {
  claim every id: Text {
    result.has(id) == (db.apartments.row(id)?.landlord_id == user.id)
  }

  claim result.strictly_sorted((a, b) => a < b)

  db.apartments.all_with_key(it => it.landlord, user.id).keys()
}

// Someone else's apartment gets the same answer as one that doesn't exist.
pub fn apartment(db: State, user: User, id: Str) -> Apartment {
  claim succeeds == may_see(db, user, id)

  if db.apartments.get(id) is some(found)
      and (is_agent(user.role) or found.landlord_id == user.id) {
    return found
  }

  fail calls.not_found(no_apartment)
}

pub fn owns(user: User, listed: Apartment) -> Bool { listed.landlord_id == user.id }

// The apartment, for someone who is about to save its offer.
pub fn own_apartment(db: State, tx: Tx, id: Str) -> Apartment {
  found = db.apartments.get(id) else fail calls.not_found(no_apartment)
  if found.landlord_id == tx.user_id { return found }
  if is_agent(tx.role) {
    fail calls.forbidden("Only the landlord can change the offer.")
  }

  fail calls.not_found(no_apartment)
}

// Only an apartment's landlord may read or set its prices and marks.
pub fn check_may_price(db: State, user_id: Str, role: Int, id: Str) {
  found = db.apartments.get(id) else fail calls.not_found(no_apartment)
  if found.landlord_id == user_id { return }
  if is_agent(role) {
    fail calls.forbidden("Only the landlord can see or change their prices.")
  }

  fail calls.not_found(no_apartment)
}

pub type Withdrawer = landlord | agency

// Who is about to withdraw the apartment's offer. Only an admin does that for the agency.
pub fn withdrawer(db: State, tx: Tx, id: Str) -> Withdrawer {
  found = db.apartments.get(id) else fail calls.not_found(no_apartment)
  if found.landlord_id == tx.user_id { return :landlord }
  if tx.role >= Role.admin.rank() { return :agency }
  if is_agent(tx.role) {
    fail calls.forbidden("Only the landlord or an admin can withdraw the offer.")
  }

  fail calls.not_found(no_apartment)
}

// Otherwise an agent could move an apartment to an account of their own, and make its offer.
pub fn check_may_reassign(tx: Tx) {
  if tx.role < Role.admin.rank() {
    fail calls.forbidden("Only an admin can change an apartment's landlord.")
  }
}

// An apartment's viewings go with it, and they may be other agents' work.
pub fn check_may_delete(db: State, tx: Tx, id: Str) {
  if tx.role < Role.admin.rank() and db.viewings.count_under(id) > 0 {
    fail calls.forbidden("Only an admin can delete an apartment that has viewings.")
  }
}

pub fn check_vacant(db: State, id: Str) {
  if db.leases.has(id) {
    fail calls.invalid("This apartment has already been leased.")
  }
}

pub fn makes_calls(user: User) -> Bool { is_agent(user.role) }

// Contacts belong to the whole agency, and not to the agent who wrote them down.
const agency = "agency"

pub fn for_agents(contact: Contact) -> Private<Contact> { Private(agency, contact) }

// A viewing, and who the visitor is. main.stet claims that no other function can read a contact.
pub fn viewing(db: State, user: User, id: Str, number: Int) -> (Viewing, Contact) {
  claim if succeeds { user.role > Role.landlord.rank() }

  if not is_agent(user.role) {
    fail calls.forbidden("Only agents can see who visitors are.")
  }

  found =
    db.viewings.get((id, number)) else fail calls.not_found("That viewing is no longer in the log.")
  stored = db.contacts.get((id, number)) else panic("each viewing has a contact")
  contact = stored.read(private_rows.read_as(agency)) else panic("the agency owns each contact")
  (found, contact)
}
