// Who may see and do what. Queries and mutations get their rows from these functions. An export
// that's only for agents takes `Staff`, and roles.stet says who is an agent or an admin.
import calls
import server/backend { Staff, Tx, User }
import server/private_rows { Private }
import ./roles { Role, check_is_admin, is_agent }
import ./rows { Apartment, Contact, Viewing }
import ./state { State }

// ## Who is asking

// Other files can't make one up, but only get it from what the server has given their export.
pub type Caller { pub readonly id: Text, pub readonly rank: Int }

pub fn Caller.of(user: User) -> Caller {
  claim result.id == user.id and result.rank == user.role

  Caller { id: user.id, rank: user.role }
}

pub fn Caller.of_staff(agent: Staff) -> Caller { Caller.of(User.of_staff(agent)) }

// For a check that `State.rules` relies on. Those go by `tx`, and the prover doesn't know that it
// has the same person as the export's `User` or `Staff`.
pub fn Caller.of_change(tx: Tx) -> Caller { Caller { id: tx.user_id, rank: tx.role } }

pub fn Caller.owns(self, listed: Apartment) -> Bool { listed.landlord_id == @id }

// ## Apartments

pub spec fn may_see(db: State, caller: Caller, id: Str) -> Bool {
  db.apartments.row(id) is some(row)
    and (caller.rank >= Role.agent.rank() or row.landlord_id == caller.id)
}

// The ids of the apartments that `caller` may see, oldest first.
pub fn apartment_ids(db: State, caller: Caller) -> List<Text> {
  claim every id: Text { result.has(id) == may_see(db, caller, id) }
  claim result.strictly_sorted((a, b) => a < b)

  if is_agent(caller.rank) { db.apartments.all().keys() } else { own_apartment_ids(db, caller) }
}

pub fn own_apartment_ids(db: State, caller: Caller) -> List<Text> {
  claim every id: Text {
    result.has(id) == (db.apartments.row(id)?.landlord_id == caller.id)
  }

  claim result.strictly_sorted((a, b) => a < b)

  db.apartments.all_with_key(it => it.landlord, caller.id).keys()
}

// Someone else's apartment gets the same answer as one that doesn't exist.
pub fn apartment(db: State, caller: Caller, id: Str) -> Apartment {
  claim succeeds == may_see(db, caller, id)

  if db.apartments.get(id) is some(found) and (is_agent(caller.rank) or caller.owns(found)) {
    return found
  }

  fail calls.not_found("We can't find that apartment.")
}

// The apartment, for its landlord alone. Only an agent gets as far as the `refusal`, since anyone
// else can't see that it exists.
fn own_apartment(db: State, caller: Caller, id: Str, refusal: Str) -> Apartment {
  found = apartment(db, caller, id)
  if not caller.owns(found) { fail calls.forbidden(refusal) }
  found
}

pub fn apartment_to_offer(db: State, caller: Caller, id: Str) -> Apartment {
  own_apartment(db, caller, id, "Only the landlord can change the offer.")
}

pub fn check_may_price(db: State, caller: Caller, id: Str) {
  _ = own_apartment(db, caller, id, "Only the landlord can see or change their prices.")
}

pub type Withdrawer = landlord | agency

// Who is about to withdraw the apartment's offer. Only an admin does that for the agency.
pub fn withdrawer(db: State, caller: Caller, id: Str) -> Withdrawer {
  if caller.owns(apartment(db, caller, id)) { return :landlord }
  check_is_admin(caller.rank, "Only the landlord or an admin can withdraw the offer.")
  :agency
}

// Otherwise an agent could move an apartment to an account of their own, and make its offer.
pub fn check_may_reassign(caller: Caller) {
  check_is_admin(caller.rank, "Only an admin can change an apartment's landlord.")
}

// An apartment's viewings go with it, and they may be other agents' work.
pub fn check_may_delete(db: State, caller: Caller, id: Str) {
  if db.viewings.count_under(id) > 0 {
    check_is_admin(caller.rank, "Only an admin can delete an apartment that has viewings.")
  }
}

pub fn check_vacant(db: State, id: Str) {
  if db.leases.has(id) {
    fail calls.invalid("This apartment has already been leased.")
  }
}

// ## Visitors

// Contacts belong to the whole agency, and not to the agent who wrote them down.
const agency = "agency"

pub fn for_agents(contact: Contact) -> Private<Contact> { Private(agency, contact) }

// A viewing, and who the visitor is. main.stet claims that no other function can read a contact.
pub fn viewing(db: State, caller: Caller, id: Str, number: Int) -> (Viewing, Contact) {
  claim if succeeds { caller.rank > Role.landlord.rank() }

  if not is_agent(caller.rank) {
    fail calls.forbidden("Only agents can see who visitors are.")
  }

  found =
    db.viewings.get((id, number)) else fail calls.not_found("That viewing is no longer in the log.")
  stored = db.contacts.get((id, number)) else panic("each viewing has a contact")
  contact = stored.read(private_rows.read_as(agency)) else panic("the agency owns each contact")
  (found, contact)
}
