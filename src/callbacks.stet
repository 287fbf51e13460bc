// The agents' callback lists. A list isn't saved, but worked out from the offer and the log each
// time, so it follows every change to either.
import server/backend { Staff, User }
import ../share/matching { Terms }
import ./access { Caller }
import ./account
import ./overviews { ShownOffer }
import ./roles { is_agent }
import ./rows { Closing }
import ./state { database, State }
import ./viewings { Entry }

pub type Outcome = signed | declined

pub data ClosedCall {
  key number: Int,
  name: Text,
  outcome: Outcome,
  terms: Terms,
  agent: Text,
  closed_at: Moment,
}

pub data Attempt { number: Int, agent: Text, called_at: Moment }

pub data CallList {
  key id: Text,
  address: Text,
  description: Text,
  offer: ShownOffer,
  waiting: List<Entry>,
  attempts: List<Attempt>,
  closed: List<ClosedCall>,
}

// The list shows its own apartment, the saved offer, and everyone whom that wins, once each, with
// their own details.
pub spec fn CallList.is_true_to(self, db: State) -> Bool {
  db.apartments.row(@id)?.listing.address == @address
    and db.apartments.row(@id)?.listing.description == @description
    and @offer.is_as_saved(db, @id)
    and every number: Int {
      @waiting.any(entry => entry.number == number) == db.is_listed(@id, number)
    }
    and @waiting.strictly_sorted((a, b) => a.number < b.number)
    and every entry in @waiting { entry.is_as_saved(db, @id) }
}

export query for_apartment(agent: Staff, db: State, id: Text) -> CallList {
  claim if is_agent(agent.role) { succeeds == (db.apartments.row(id) is not none) }
  claim if succeeds { result.id == id and result.is_true_to(db) }

  call_list(db, Caller.of_staff(agent), id)
}

// Each list that has someone to call, beginning with the offer that has waited longest.
export query all_waiting(agent: Staff, db: State) -> List<CallList> {
  // This only fails for an offer that has no apartment, which `State.invariants` rules out.
  claim if is_agent(agent.role) and fails {
    any id: Text {
      db.offers.row(id)?.terms is not none and db.apartments.row(id) is none
    }
  }

  claim if succeeds {
    every list in result { list.is_true_to(db) }
  }

  claim if succeeds {
    every id: Text {
      every number: Int {
        if db.is_listed(id, number) { result.any(list => list.id == id) }
      }
    }
  }

  caller = Caller.of_staff(agent)
  ids_with_calls(db).map(id => call_list(db, caller, id)).sorted_by(list => list.offer.saved_at)
}

fn ids_with_calls(db: State) -> List<Text> {
  claim every id in result { db.offers.row(id)?.terms is not none }
  claim every id: Text {
    every number: Int {
      if db.is_listed(id, number) { result.has(id) }
    }
  }

  db.offers.all().keys().filter(id => not listed(db, id).is_empty())
}

// The ids of the vacant apartments that have an offer out from a disabled account. This isn't part
// of a CallList, since a query that takes `db` can't read the accounts.
export query with_disabled_landlord(_: Staff) -> List<Text> {
  db = database.state()
  database.members()
    .list().items
    .filter(member => member.disabled)
    .flat_map(member => db.apartments.all_with_key(it => it.landlord, member.id).keys())
    .filter(id => db.offer(id).terms is not none and not db.leases.has(id))
}

// A landlord has no calls to make.
export query count(user: User, db: State) -> Int {
  if not is_agent(user.role) { return 0 }
  db.offers.all().keys().sum(id => listed(db, id).size)
}

// The numbers of the visitors to call, in the order that they were logged.
fn listed(db: State, id: Str) -> List<Int> {
  claim every number: Int { result.has(number) == db.is_listed(id, number) }
  claim result.strictly_sorted((a, b) => a < b)

  db.visitor_numbers(id).filter(number => db.is_listed(id, number))
}

fn call_list(db: State, caller: Caller, id: Str) -> CallList {
  claim if is_agent(caller.rank) { succeeds == (db.apartments.row(id) is not none) }
  claim if succeeds { result.id == id and result.is_true_to(db) }

  listing = access.apartment(db, caller, id).listing
  CallList {
    id,
    address: listing.address,
    description: listing.description,
    offer: overviews.offer(db, id),
    waiting: listed(db, id).map(number => viewings.entry(db, caller, id, number)),
    attempts: listed(db, id).filter_map(number => attempt(db, id, number)),
    closed: db.visitor_numbers(id).filter_map(number => closed_call(db, caller, id, number)),
  }
}

// A new offer is worth a new call, so an attempt about an older one isn't shown.
fn attempt(db: State, id: Str, number: Int) -> Attempt? {
  call = try db.missed_calls.get((id, number))
  if call.offer_revision != db.offer(id).revision { return none }
  Attempt { number, agent: account.name_of(db, call.agent_id), called_at: call.called_at }
}

pub fn closed_call(db: State, caller: Caller, id: Str, number: Int) -> ClosedCall? {
  closing = try db.closing(id, number)
  ClosedCall {
    number,
    name: access.viewing(db, caller, id, number).1.name,
    outcome: if db.final_noes.has((id, number)) { :declined } else { :signed },
    terms: closing.terms,
    agent: account.name_of(db, closing.agent_id),
    closed_at: closing.closed_at,
  }
}
