// What the server saves, and the rules that it follows. Rows are held in memory, and each change is
// synced to a log on disk before the reply is sent.
part rules

import server/members
import server/private_rows { Private }
import server/saved_state
import server/store
import ../share/contacts { Name }
import ../share/matching
import ../share/objections { Objection, is_fixable, on_checklist }
import ./price_book { PriceBook }
import ./roles { Role, is_admin, is_agent }
import ./rows {
  Apartment, ApartmentIndexes, Closing, Contact, MissedCall, Offer, OfferIndexes, Viewing,
  VisitorKey,
}
import ./spelling { plain }

pub type State {
  pub names: store.Table<Text, Name> = store.Table(),  // by user id
  pub apartments: store.Table<Text, Apartment, store.InMemory, ApartmentIndexes> = store.Table(),
  pub viewings: store.Table<VisitorKey, Viewing> = store.Table(),
  pub contacts: store.Table<VisitorKey, Private<Contact>> = store.Table(),
  // by apartment id
  pub offers: store.Table<Text, Offer, store.InMemory, OfferIndexes> = store.Table(),
  pub leases: store.Table<Text, Closing> = store.Table(),  // by apartment id
  pub final_noes: store.Table<VisitorKey, Closing> = store.Table(),
  pub missed_calls: store.Table<VisitorKey, MissedCall> = store.Table(),
  pub prices: PriceBook = PriceBook(),
}

// The first release saved this table under another name, which its data still has.
pub State is store.Tables { final_noes as "refusals" }

pub fn State.offer(self, id: Str) -> Offer { @offers.get(id) else Offer {} }

// Whether the offer that's out has a fix with this plain spelling.
pub fn State.is_offering(self, id: Str, plain_fix: Str) -> Bool {
  claim result
    == (@offers.row(id)?.terms is some(terms) and terms.fixes.any(fix => plain(fix) == plain_fix))

  @offers.count_by(it => it.fix, (id, plain_fix)) > 0
}

pub fn State.visitor_numbers(self, id: Str) -> List<Int> {
  claim every number: Int {
    result.has(number) == (@viewings.row((id, number)) is not none)
  }

  claim result.strictly_sorted((a, b) => a < b)

  @viewings.all().under(id).keys().map(key => key.1)
}

// Whether an objection, spelled just so, is on the checklist or in the apartment's offer or log.
pub spec fn State.knows(self, id: Str, objection: Objection) -> Bool {
  on_checklist.has(objection)
    or (@offers.row(id)?.terms is some(offered) and offered.fixes.has(objection))
    or any number: Int { @has_raised((id, number), objection) }
}

// Gives the checklist's objections first, then the offer's, and then the log's, oldest first. To
// respell a visitor's objections, leave them out with `except_visitor`, or their old spelling would
// always win.
pub fn State.known_objections(self, id: Str, except_visitor: Int? = none) -> Set<Objection> {
  claim if except_visitor is none {
    every objection: Objection { result.has(objection) == @knows(id, objection) }
  }

  var known = Set.of(on_checklist)
  if @offer(id).terms is some(terms) { known.extend(terms.fixes) }
  numbers = @visitor_numbers(id).filter(number => number != except_visitor)
  spec at_first = known
  for done, number in numbers {
    invariant every objection: Objection {
      known.has(objection)
        == (at_first.has(objection)
          or any earlier in numbers[..done] { @has_raised((id, earlier), objection) })
    }

    viewing = @viewings.get((id, number)) else panic("each number has a viewing")
    known.extend(viewing.needs.objections)
  }

  known
}

pub fn State.sorted_objections(self, id: Str) -> List<Objection> {
  claim every objection: Objection { result.has(objection) == @knows(id, objection) }
  claim result.strictly_sorted((a, b) => a < b)

  @known_objections(id).into_list().sorted()
}

spec fn State.has_raised(self, key: VisitorKey, objection: Objection) -> Bool {
  @viewings.row(key) is some(visit) and visit.needs.objections.has(objection)
}

pub fn State.forget_visitor(edit self, id: Str, number: Int) {
  @viewings.remove((id, number))
  @contacts.remove((id, number))
  @final_noes.remove((id, number))
  @missed_calls.remove((id, number))
}

// The lease that a visitor signed, or their final no.
pub fn State.closing(self, id: Str, number: Int) -> Closing? {
  if @leases.get(id) is some(lease) and lease.visitor == number { return lease }
  @final_noes.get((id, number))
}

// Whether a visitor is on the apartment's callback list.
pub fn State.is_listed(self, id: Str, number: Int) -> Bool {
  claim result
    == (@viewings.row((id, number)) is some(visit)
      and @offers.row(id) is some(saved)
      and saved.terms is some(offered)
      and offered.rent <= visit.needs.limit
      and every objection in visit.needs.objections { offered.fixes.has(objection) }
      and @leases.row(id) is none
      and @final_noes.row((id, number)) is none)

  if @leases.has(id) or @final_noes.has((id, number)) { return false }
  viewing = @viewings.get((id, number)) else return false
  @offer(id).terms is some(terms) and matching.wins(terms, viewing.needs)
}

pub const database = saved_state.Database<State>.new()

// Users sign in with an email address that they've shown is theirs. Their session is in a cookie.
pub const store_options: saved_state.Options = saved_state.Options {
  members: members.Options {
    token_transport: :cookie,
    names: :confirmed_emails,
    // This lets an admin who leaves be removed by another.
    top_role: Role.admin.rank(),
  },
}

pub State is saved_state.Stored {
  keeps_members = true
  keeps_jobs = true
  staff_role = Role.agent.rank()  // The lowest rank for an export that takes `Staff`.

  // This runs after every change, whichever mutation, job or sign-up made it. If a rule is broken,
  // nothing is saved. `proved require` has `stet prove` show that no mutation can break it.
  fn rules(before: State, after: State, edit tx: saved_state.Tx) {
    (by_agent, by_admin) = (is_agent(tx.role), is_admin(tx.role))
    only_own_name = after.names.all_changes(before.names, (id, _, _) => id == tx.user_id)
    tx.guard_rule("only an agent can set someone else's name", only_own_name or by_agent)

    kept_records = tx.keeps_rule(
      "only an agent changes the records",
      by_agent or records_are_untouched(before, after),
    )
    proved require kept_records

    kept_logs = tx.keeps_rule(
      "only an admin deletes an apartment that has viewings",
      by_admin or deleted_apartments_were_unseen(before, after),
    )
    proved require kept_logs

    kept_owner = tx.keeps_rule(
      "only an admin changes an apartment's landlord",
      by_admin or landlords_are_unchanged(before, after),
    )
    proved require kept_owner

    // This is only guarded, since the prover doesn't know which roles a change sets.
    tx.guard_rule(
      "no apartment's landlord is an agent",
      landlords_are_not_agents(before, after, tx.members),
    )

    kept_landlord = tx.keeps_rule(
      "no landlord inherits another's offer or notice",
      no_offer_is_inherited(before, after),
    )
    proved require kept_landlord

    kept_own_offer = tx.keeps_rule(
      "only the landlord or an admin changes an offer",
      by_admin or changed_offers_belong_to(tx.user_id, before, after),
    )
    proved require kept_own_offer

    kept_own_terms = tx.keeps_rule(
      "only the landlord saves an offer",
      saved_offers_belong_to(tx.user_id, before, after),
    )
    proved require kept_own_terms

    kept_revised = tx.keeps_rule(
      "each change to an offer makes a new revision",
      changed_offers_are_revised(before, after),
    )
    proved require kept_revised

    kept_fixable =
      tx.keeps_rule("no offer fixes what can't be fixed", new_fixes_are_possible(before, after))
    proved require kept_fixable

    kept_known =
      tx.keeps_rule("no offer makes up an objection", new_fixes_were_known(before, after))
    proved require kept_known

    kept_current = tx.keeps_rule(
      "a callback is only closed against the current offer",
      closings_answer_the_offer(before, after),
    )
    proved require kept_current

    kept_listed =
      tx.keeps_rule("only a listed visitor signs or says no", closings_were_listed(before, after))
    proved require kept_listed

    kept_settled = tx.keeps_rule(
      "a leased apartment gets no other lease or offer",
      leases_are_settled(before, after),
    )
    proved require kept_settled

    kept_closed =
      tx.keeps_rule("no other work reopens a callback", reopenings_stand_alone(before, after))
    proved require kept_closed

    kept_log_shut = tx.keeps_rule(
      "a leased apartment takes no new viewing",
      only_vacancies_are_viewed(before, after),
    )
    proved require kept_log_shut

    kept_needs = tx.keeps_rule(
      "a closed visitor's limit and objections don't change",
      closed_needs_are_settled(before, after),
    )
    proved require kept_needs

    kept_numbers =
      tx.keeps_rule("a visitor's number is never given again", numbers_are_fresh(before, after))
    proved require kept_numbers

    kept_own_prices = tx.keeps_rule(
      "only the landlord changes a price or a mark, and not under a lease",
      changed_prices_belong_to(tx.user_id, before, after),
    )
    proved require kept_own_prices

    kept_erased = tx.keeps_rule(
      "prices and marks go when their apartment moves or is deleted",
      no_price_is_left_behind(before, after),
    )
    proved require kept_erased
  }

  // These are about all the rows, so a new release also tests them on those that it starts with.
  fn invariants(before: State, after: State, edit checks: saved_state.Checks) {
    kept_asking = checks.keeps_rule(
      "an offer is never above the asking rent",
      offers_are_within_asking(before, after),
    )
    proved require kept_asking

    kept_tenant =
      checks.keeps_rule("the viewing of one who signed stays", tenants_are_logged(before, after))
    proved require kept_tenant

    kept_whole = checks.keeps_rule(
      "a visitor's name is kept just as long as their viewing",
      visitors_are_whole(before, after),
    )
    proved require kept_whole

    kept_willing = checks.keeps_rule(
      "no offer that's out has a fix that its landlord won't do",
      offered_fixes_are_unmarked(before, after),
    )
    proved require kept_willing
  }
}
