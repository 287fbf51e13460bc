// What each rule in `State.rules` and `State.invariants` tests. In `all_changes`, a row's `was` is
// none if it has just been added, and its `now` is none if it has been removed.
part of state

fn records_are_untouched(before: State, after: State) -> Bool {
  // A new table won't compile until it's listed here.
  State {
    apartments,
    viewings,
    contacts,
    leases,
    final_noes,
    missed_calls,
    names: _,
    offers: _,
    prices: _,
  } = after

  apartments.all_changes(before.apartments, (_, _, _) => false)
    and viewings.all_changes(before.viewings, (_, _, _) => false)
    and contacts.all_changes(before.contacts, (_, _, _) => false)
    and leases.all_changes(before.leases, (_, _, _) => false)
    and final_noes.all_changes(before.final_noes, (_, _, _) => false)
    and missed_calls.all_changes(before.missed_calls, (_, _, _) => false)
}

fn deleted_apartments_were_unseen(before: State, after: State) -> Bool {
  after.apartments.all_changes(before.apartments, (id, _, now) => {
    now is not none or before.viewings.count_under(id) == 0
  })
}

fn landlords_are_unchanged(before: State, after: State) -> Bool {
  after.apartments.all_changes(before.apartments, (_, was, now) => {
    was is none or now is none or was?.landlord_id == now?.landlord_id
  })
}

// An agent reads visitors' names. This can be broken by a new role, or by a new landlord.
fn landlords_are_not_agents(before: State, after: State, everyone: members.Members) -> Bool {
  none_promoted = everyone.new_roles().all(given => {
    not is_agent(given.role) or after.apartments.count_by(it => it.landlord, given.id) == 0
  })

  none_chosen = after.apartments.all_new_values(
    before.apartments,
    it => it.landlord_id,
    id => {
      not (everyone.get(id) is some(member) and is_agent(member.role))
    },
  )

  none_promoted and none_chosen
}

// ## Offers

fn no_offer_is_inherited(before: State, after: State) -> Bool {
  after.apartments.all_changes(before.apartments, (id, was, now) => {
    if was is none or now is none or was?.landlord_id == now?.landlord_id { return true }
    after.offer(id).terms is none and not after.offer(id).is_withdrawn_by_agency
  })
}

fn changed_offers_belong_to(user_id: Str, before: State, after: State) -> Bool {
  after.offers.all_changes(before.offers, (id, _, _) => {
    after.is_deleted(id) or after.apartments.get(id)?.landlord_id == user_id
  })
}

// With `no_offer_is_inherited`, this makes every offer that's out its present landlord's own.
fn saved_offers_belong_to(user_id: Str, before: State, after: State) -> Bool {
  after.offers.all_changes(before.offers, (id, _, _) => {
    after.offer(id).terms is none or after.apartments.get(id)?.landlord_id == user_id
  })
}

fn changed_offers_are_revised(before: State, after: State) -> Bool {
  after.offers.all_changes(before.offers, (id, _, _) => {
    after.is_deleted(id) or after.offer(id).revision > before.offer(id).revision
  })
}

fn State.is_deleted(self, id: Str) -> Bool { not @apartments.has(id) and not @offers.has(id) }

// This isn't an invariant, since the checklist may come to rule out a fix that an old offer has.
fn new_fixes_are_possible(before: State, after: State) -> Bool {
  after.offers.all_changes(before.offers, (id, _, _) => {
    terms = after.offer(id).terms else return true
    terms.fixes.all(fix => is_fixable(fix))
  })
}

// So a landlord can't make an offer outgrow the log, or give an objection a second spelling.
fn new_fixes_were_known(before: State, after: State) -> Bool {
  after.offers.all_changes(before.offers, (id, _, _) => {
    terms = after.offer(id).terms else return true
    known = before.known_objections(id)
    terms.fixes.all(fix => known.has(fix))
  })
}

fn offers_are_within_asking(before: State, after: State) -> Bool {
  listings_allow_them = after.apartments.all_changes(before.apartments, (id, was, now) => {
    if was is none or was?.listing.asking_rent == now?.listing.asking_rent { return true }
    after.is_within_asking(id)
  })

  listings_allow_them
    and after.offers.all_changes(before.offers, (id, _, _) => after.is_within_asking(id))
}

fn State.is_within_asking(self, id: Str) -> Bool {
  terms = @offer(id).terms else return true
  @apartments.get(id) is some(apartment) and terms.rent <= apartment.listing.asking_rent
}

// ## Prices

// `no_price_is_left_behind` covers an apartment that has left its landlord.
fn changed_prices_belong_to(user_id: Str, before: State, after: State) -> Bool {
  after.prices.all_changes(before.prices, id => {
    landlord_id = before.apartments.get(id)?.landlord_id else return false
    after.apartments.get(id)?.landlord_id != landlord_id
      or (landlord_id == user_id and not before.leases.has(id))
  })
}

fn no_price_is_left_behind(before: State, after: State) -> Bool {
  after.apartments.all_changes(before.apartments, (id, was, now) => {
    was is none or was?.landlord_id == now?.landlord_id or after.prices.has_none(id)
  })
}

// This can be broken by a new offer, or by a new mark.
fn offered_fixes_are_unmarked(before: State, after: State) -> Bool {
  none_offered = after.offers.all_changes(before.offers, (id, _, _) => {
    terms = after.offer(id).terms else return true
    terms.fixes.all(fix => not after.prices.get(id, fix).wont_do)
  })

  none_offered
    and after.prices.all_new_marks(before.prices, (id, fix) => not after.is_offering(id, fix))
}

// ## Callbacks

fn closings_answer_the_offer(before: State, after: State) -> Bool {
  leases_do = after.leases.all_changes(before.leases, (id, _, now) => {
    lease = now else return true
    before.answers_offer(id, lease)
  })

  final_noes_do = after.final_noes.all_changes(before.final_noes, (key, _, now) => {
    final_no = now else return true
    before.answers_offer(key.0, final_no)
  })

  leases_do and final_noes_do
}

fn State.answers_offer(self, id: Str, closing: Closing) -> Bool {
  offer = @offer(id)
  offer.revision == closing.offer_revision and offer.terms == closing.terms
}

fn closings_were_listed(before: State, after: State) -> Bool {
  tenants_were = after.leases.all_changes(before.leases, (id, _, now) => {
    lease = now else return true
    before.is_listed(id, lease.visitor)
  })

  decliners_were = after.final_noes.all_changes(before.final_noes, (key, _, now) => {
    now is none or before.is_listed(key.0, key.1)
  })

  tenants_were and decliners_were
}

fn leases_are_settled(before: State, after: State) -> Bool {
  after.leases.all_changes(before.leases, (_, was, now) => was is none or now is none)
    and after.offers.all_changes(before.offers, (id, _, _) => not after.leases.has(id))
}

// A lease may go with its apartment, and a final no with its viewing.
fn reopenings_stand_alone(before: State, after: State) -> Bool {
  leases_stay =
    after.leases.all_changes(before.leases, (id, _, now) => now is not none or after.is_deleted(id))
  final_noes_stay = after.final_noes.all_changes(
    before.final_noes,
    (key, _, now) => now is not none or not after.viewings.has(key),
  )
  if leases_stay and final_noes_stay { return true }

  after.apartments.all_changes(before.apartments, (_, _, _) => false)
    and after.viewings.all_changes(before.viewings, (_, _, _) => false)
    and after.contacts.all_changes(before.contacts, (_, _, _) => false)
    and after.offers.all_changes(before.offers, (_, _, _) => false)
    and after.missed_calls.all_changes(before.missed_calls, (_, _, _) => false)
}

fn tenants_are_logged(before: State, after: State) -> Bool {
  none_removed = after.viewings.all_changes(before.viewings, (key, _, now) => {
    now is not none or after.leases.get(key.0)?.visitor != key.1
  })

  none_unknown = after.leases.all_changes(before.leases, (id, _, now) => {
    lease = now else return true
    after.viewings.has((id, lease.visitor))
  })

  none_removed and none_unknown
}

// ## Visitors

fn only_vacancies_are_viewed(before: State, after: State) -> Bool {
  after.viewings.all_changes(before.viewings, (key, was, _) => {
    was is not none or not before.leases.has(key.0)
  })
}

fn closed_needs_are_settled(before: State, after: State) -> Bool {
  after.viewings.all_changes(before.viewings, (key, was, now) => {
    if was is none or now is none or was?.needs == now?.needs { return true }
    not before.final_noes.has(key) and before.leases.get(key.0)?.visitor != key.1
  })
}

// An apartment's counter never goes back, and it passes each number as that's given out.
fn numbers_are_fresh(before: State, after: State) -> Bool {
  counters_rise = after.apartments.all_changes(before.apartments, (id, _, now) => {
    now is none or before.last_visitor(id) <= after.last_visitor(id)
  })

  counters_pass_them = after.viewings.all_changes(before.viewings, (key, was, _) => {
    was is not none or before.last_visitor(key.0) < key.1 <= after.last_visitor(key.0)
  })

  counters_rise and counters_pass_them
}

fn State.last_visitor(self, id: Str) -> Int { @apartments.get(id)?.last_visitor else 0 }

fn visitors_are_whole(before: State, after: State) -> Bool {
  none_left_behind = after.apartments.all_changes(before.apartments, (id, _, now) => {
    now is not none or after.viewings.count_under(id) == 0
  })

  none_astray = after.viewings.all_changes(before.viewings, (key, was, _) => {
    was is not none or after.apartments.has(key.0)
  })

  none_left_behind
    and none_astray
    and after.viewings.all_changes(before.viewings, (key, _, _) => after.is_whole(key))
    and after.contacts.all_changes(before.contacts, (key, _, _) => after.is_whole(key))
}

fn State.is_whole(self, key: VisitorKey) -> Bool { @viewings.has(key) == @contacts.has(key) }
