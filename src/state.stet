// What the server saves, and the rules that it follows. Rows are held in memory, and each change is
// synced to a log on disk before the reply is sent.
import server/members
import server/private_rows { Private }
import server/saved_state
import server/store
import ../share/matching
import ./roles { Role, is_agent }
import ./rows {
  Apartment, ApartmentIndexes, Closing, Contact, MissedCall, Name, Offer, Viewing, VisitorKey,
}

pub type State {
  pub names: store.Table<Text, Name> = store.Table(),  // by user id
  pub apartments: store.Table<Text, Apartment, store.InMemory, ApartmentIndexes> = store.Table(),
  pub viewings: store.Table<VisitorKey, Viewing> = store.Table(),
  pub contacts: store.Table<VisitorKey, Private<Contact>> = store.Table(),
  pub offers: store.Table<Text, Offer> = store.Table(),    // by apartment id
  pub leases: store.Table<Text, Closing> = store.Table(),  // by apartment id
  pub refusals: store.Table<VisitorKey, Closing> = store.Table(),
  pub missed_calls: store.Table<VisitorKey, MissedCall> = store.Table(),
}

pub State is store.Tables

pub fn State.offer(self, id: Str) -> Offer { @offers.get(id) else Offer {} }

pub fn State.visitor_numbers(self, id: Str) -> List<Int> {
  @viewings.all().under(id).keys().map(key => key.1)
}

pub fn State.forget_visitor(edit self, id: Str, number: Int) {
  @viewings.remove((id, number))
  @contacts.remove((id, number))
  @refusals.remove((id, number))
  @missed_calls.remove((id, number))
}

// The lease that a visitor signed, or their final no.
pub fn State.closing(self, id: Str, number: Int) -> Closing? {
  if @leases.get(id) is some(lease) and lease.visitor == number { return lease }
  @refusals.get((id, number))
}

// Whether a visitor is on the apartment's callback list.
pub fn State.is_listed(self, id: Str, number: Int) -> Bool {
  claim result
    == (@viewings.row((id, number)) is some(visit)
      and @offers.row(id) is some(saved)
      and saved.terms is some(offered)
      and offered.rent <= visit.needs.limit
      and every objection in visit.needs.objections { offered.fixes.has(objection) }
      and @leases.row(id) is none
      and @refusals.row((id, number)) is none)

  if @leases.has(id) or @refusals.has((id, number)) { return false }
  viewing = @viewings.get((id, number)) else return false
  @offer(id).terms is some(terms) and matching.wins(terms, viewing.needs)
}

pub const database = saved_state.Database<State>.new()

// Users sign in with an email address that they've shown is theirs. Their session is in a cookie.
pub const store_options: saved_state.Options = saved_state.Options {
  members: members.Options {
    token_transport: :cookie,
    names: :confirmed_emails,
    // So that an admin who leaves can be removed by another. Any admin can then demote or disable
    // the rest, so say that in your README.
    top_role: Role.admin.rank(),
  },
}

pub State is saved_state.Stored {
  keeps_members = true
  keeps_jobs = true
  staff_role = Role.agent.rank()  // The lowest rank for an export that takes `Staff`.

  // This runs after every change, whichever mutation, job or sign-up made it. If a rule is broken,
  // nothing is saved. `proved require` has `stet prove` show that no mutation can break it.
  fn rules(before: State, after: State, edit tx: saved_state.Tx) {
    State { names, apartments, viewings, contacts, offers, leases, refusals, missed_calls } = after
    by_agent = is_agent(tx.role)

    only_own_name = names.all_changes(before.names, (id, _, _) => id == tx.user_id)
    tx.guard_rule("only an agent can set someone else's name", only_own_name or by_agent)

    agents_keep_records = apartments.all_changes(before.apartments, (_, _, _) => by_agent)
      and viewings.all_changes(before.viewings, (_, _, _) => by_agent)
      and contacts.all_changes(before.contacts, (_, _, _) => by_agent)
      and leases.all_changes(before.leases, (_, _, _) => by_agent)
      and refusals.all_changes(before.refusals, (_, _, _) => by_agent)
      and missed_calls.all_changes(before.missed_calls, (_, _, _) => by_agent)
    kept_records = tx.keeps_rule("only an agent changes the records", agents_keep_records)
    proved require kept_records

    same_landlord = apartments.all_changes(before.apartments, (id, was, now) => {
      was is none
        or now is none
        or was?.landlord_id == now?.landlord_id
        or after.offer(id).terms is none
    })

    kept_landlord = tx.keeps_rule("no landlord inherits another's offer", same_landlord)
    proved require kept_landlord

    by_landlord = offers.all_changes(
      before.offers,
      (id, _, _) => after.is_deleted(id) or apartments.get(id)?.landlord_id == tx.user_id,
    )
    kept_own_offer = tx.keeps_rule("only the landlord changes an offer", by_landlord)
    proved require kept_own_offer

    is_revised = offers.all_changes(
      before.offers,
      (id, _, _) => after.is_deleted(id) or after.offer(id).revision > before.offer(id).revision,
    )
    kept_revised = tx.keeps_rule("each change to an offer makes a new revision", is_revised)
    proved require kept_revised

    is_current = leases.all_changes(before.leases, (id, _, now) => after.answers_offer(id, now))
      and refusals.all_changes(before.refusals, (key, _, now) => after.answers_offer(key.0, now))
    kept_current = tx.keeps_rule("a callback is only closed against the current offer", is_current)
    proved require kept_current

    was_listed = leases.all_changes(before.leases, (id, _, now) => {
      lease = now else return true
      before.is_listed(id, lease.visitor)
    })
      and refusals.all_changes(
        before.refusals,
        (key, _, now) => now is none or before.is_listed(key.0, key.1),
      )
    kept_listed = tx.keeps_rule("only a listed visitor signs or says no", was_listed)
    proved require kept_listed

    is_settled = leases.all_changes(before.leases, (_, was, now) => was is none or now is none)
      and offers.all_changes(before.offers, (id, _, _) => not leases.has(id))
    kept_settled = tx.keeps_rule("a leased apartment gets no other lease or offer", is_settled)
    proved require kept_settled
  }

  // These are about all the rows, so a new release also tests them on those that it starts with.
  fn invariants(before: State, after: State, edit checks: saved_state.Checks) {
    within_asking = after.offers.all_changes(
      before.offers,
      (id, _, _) => after.is_within_asking(id),
    )
      and after.apartments.all_changes(before.apartments, (id, was, now) => {
        was is none
          or was?.listing.asking_rent == now?.listing.asking_rent
          or after.is_within_asking(id)
      })

    kept_asking = checks.keeps_rule("an offer is never above the asking rent", within_asking)
    proved require kept_asking

    is_whole = after.viewings.all_changes(before.viewings, (key, _, _) => after.is_whole(key))
      and after.contacts.all_changes(before.contacts, (key, _, _) => after.is_whole(key))
      and after.apartments.all_changes(
        before.apartments,
        (id, _, now) => now is not none or after.viewings.count_under(id) == 0,
      )
    checks.guard_rule("a visitor's name is kept just as long as their viewing", is_whole)
  }
}

fn State.is_within_asking(self, id: Str) -> Bool {
  terms = @offer(id).terms else return true
  @apartments.get(id) is some(apartment) and terms.rent <= apartment.listing.asking_rent
}

fn State.answers_offer(self, id: Str, answer: Closing?) -> Bool {
  closing = answer else return true
  offer = @offer(id)
  offer.revision == closing.offer_revision and offer.terms == closing.terms
}

fn State.is_deleted(self, id: Str) -> Bool { not @apartments.has(id) and not @offers.has(id) }

fn State.is_whole(self, key: VisitorKey) -> Bool {
  if @viewings.has(key) {
    @contacts.has(key) and @apartments.has(key.0)
  } else {
    not @contacts.has(key)
  }
}
