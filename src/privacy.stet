// Proves that no reply to a landlord depends on who a visitor is, or on anyone else's apartment,
// and that no reply to anyone else depends on their prices. Nothing calls this code.
import calls { Edit, Seen }
import server/backend { Staff, Tx, User }
import ../share/matching { Terms }
import ../share/objections { Objection }
import ../share/pricing { Price }
import ../share/reports { Correction, Report }
import ./account
import ./callbacks
import ./copying
import ./offers
import ./overviews { Overview, are_all_they_may_see }
import ./prices
import ./roles { Role }
import ./state { State }
import ./viewings

// The two states agree on this landlord's name and apartments. They may differ in all else, such as
// each visitor's contact, and which other apartments there are. This doesn't use access.stet, or a
// mistake there would change the rule along with the code.
spec fn differ_only_in_secrets(a: State, b: State, landlord_id: Str) -> Bool {
  a.names.row(landlord_id) == b.names.row(landlord_id) and every id: Text {
    if is_theirs(a, landlord_id, id) or is_theirs(b, landlord_id, id) { agree_on(a, b, id) }
  }
}

spec fn is_theirs(db: State, landlord_id: Str, id: Str) -> Bool {
  db.apartments.row(id)?.landlord_id == landlord_id
}

spec fn agree_on(a: State, b: State, id: Str) -> Bool {
  a.apartments.row(id) == b.apartments.row(id)
    and a.offers.row(id) == b.offers.row(id)
    and a.leases.row(id) == b.leases.row(id)
    and every fix: Text { a.prices.row(id, fix) == b.prices.row(id, fix) }
    and every number: Int {
      a.viewings.row((id, number)) == b.viewings.row((id, number))
        and a.final_noes.row((id, number)) == b.final_noes.row((id, number))
    }
}

// A refusal can give a secret away too, so each proof catches it and compares it.
type Reply<T, E> = answered(T) | refused(E)

fn reply<T, E>(call: fn() -> T fails E) -> Reply<T, E> {
  :answered(call() catch refusal { return :refused(refusal) })
}

// ## A landlord's queries

pub fn an_overview_keeps_secrets(a: State, b: State, user: User, id: Text) -> ProofOnly<Bool>
    fails nothing {
  proved require user.role == Role.landlord.rank() and differ_only_in_secrets(a, b, user.id)
  claim result

  first = reply(() => overviews.one(user, a, id))
  second = reply(() => overviews.one(user, b, id))
  if first is :answered(in_a) and second is :answered(in_b) {
    proof overviews_agree(a, b, user.id, in_a, in_b)
  }

  proof_only(identical(first, second))
}

pub fn the_list_keeps_secrets(a: State, b: State, user: User) -> ProofOnly<Bool> fails nothing {
  proved require user.role == Role.landlord.rank() and differ_only_in_secrets(a, b, user.id)
  claim result

  first = reply(() => overviews.list(user, a))
  second = reply(() => overviews.list(user, b))
  if first is :answered(in_a) and second is :answered(in_b) {
    proof lists_agree(a, b, user, in_a, in_b)
  }

  proof_only(identical(first, second))
}

pub fn the_header_keeps_secrets(a: State, b: State, user: User) -> ProofOnly<Bool> fails nothing {
  proved require user.role == Role.landlord.rank() and differ_only_in_secrets(a, b, user.id)
  claim result

  first = reply(() => (account.my_name(user, a), callbacks.count(user, a)))
  second = reply(() => (account.my_name(user, b), callbacks.count(user, b)))
  proof_only(identical(first, second))
}

pub fn the_prices_keep_secrets(a: State, b: State, user: User, id: Text) -> ProofOnly<Bool>
    fails nothing {
  proved require user.role == Role.landlord.rank() and differ_only_in_secrets(a, b, user.id)
  claim result

  first = reply(() => prices.list(user, a, id))
  second = reply(() => prices.list(user, b, id))
  if first is :answered(in_a) and second is :answered(in_b) {
    proof same_members_sorted(in_a.by_fix, in_b.by_fix, (x, y) => x.0 < y.0)
  }

  proof_only(identical(first, second))
}

pub fn the_sources_keep_secrets(a: State, b: State, user: User, id: Text) -> ProofOnly<Bool>
    fails nothing {
  proved require user.role == Role.landlord.rank() and differ_only_in_secrets(a, b, user.id)
  claim result

  first = reply(() => copying.sources(user, a, id))
  second = reply(() => copying.sources(user, b, id))
  if first is :answered(in_a) and second is :answered(in_b) {
    proof same_members_sorted(in_a, in_b, (x, y) => x.id > y.id)
  }

  proof_only(identical(first, second))
}

proof fn overviews_agree(a: State, b: State, landlord_id: Str, in_a: Overview, in_b: Overview) {
  require differ_only_in_secrets(a, b, landlord_id) and is_theirs(a, landlord_id, in_a.id)
  require in_a.is_as_saved(a, landlord_id) and in_b.is_as_saved(b, landlord_id)
  claim if in_a.id == in_b.id { identical(in_a, in_b) }

  if in_a.id == in_b.id {
    same_members_sorted(in_a.visitors, in_b.visitors, (x, y) => x.number < y.number)
  }
}

proof fn lists_agree(a: State, b: State, user: User, in_a: [Overview], in_b: [Overview]) {
  require user.role == Role.landlord.rank() and differ_only_in_secrets(a, b, user.id)
  require are_all_they_may_see(in_a, a, user) and are_all_they_may_see(in_b, b, user)
  claim identical(in_a, in_b)

  prove every x in in_a {
    every y in in_b {
      if x.id == y.id { identical(x, y) }
    }
  } by {
    overviews_agree(a, b, user.id, x, y)
  }

  same_members_sorted(in_a, in_b, (x, y) => x.id > y.id)
}

// ## A landlord's mutations

pub fn saving_keeps_secrets(
  edit a: State,
  edit b: State,
  user: User,
  edit tx: Tx,
  id: Text,
  seen: Seen<Int>,
  terms: Terms,
) -> ProofOnly<Bool> fails nothing {
  proved require tx.role == Role.landlord.rank() and differ_only_in_secrets(a, b, tx.user_id)
  claim result
  claim differ_only_in_secrets(a, b, tx.user_id)

  marked_in_a = a.prices.find_marked(id, terms.fixes)
  marked_in_b = b.prices.find_marked(id, terms.fixes)
  prove if is_theirs(a, tx.user_id, id) { marked_in_a == marked_in_b }
  first = reply(() => offers.save(user, edit a, edit tx, id, seen, terms))
  second = reply(() => offers.save(user, edit b, edit tx, id, seen, terms))
  proof_only(identical(first, second))
}

pub fn withdrawing_keeps_secrets(
  edit a: State,
  edit b: State,
  user: User,
  edit tx: Tx,
  id: Text,
  seen: Seen<Int>,
) -> ProofOnly<Bool> fails nothing {
  proved require tx.role == Role.landlord.rank() and differ_only_in_secrets(a, b, tx.user_id)
  claim result
  claim differ_only_in_secrets(a, b, tx.user_id)

  first = reply(() => offers.withdraw(user, edit a, edit tx, id, seen))
  second = reply(() => offers.withdraw(user, edit b, edit tx, id, seen))
  proof_only(identical(first, second))
}

pub fn pricing_keeps_secrets(
  edit a: State,
  edit b: State,
  user: User,
  edit tx: Tx,
  id: Text,
  fix: Objection,
  change: Edit<Price>,
) -> ProofOnly<Bool> fails nothing {
  proved require tx.role == Role.landlord.rank() and differ_only_in_secrets(a, b, tx.user_id)
  claim result
  claim differ_only_in_secrets(a, b, tx.user_id)

  first = reply(() => prices.set(user, edit a, edit tx, id, fix, change))
  second = reply(() => prices.set(user, edit b, edit tx, id, fix, change))
  proof_only(identical(first, second))
}

// So nobody gets or learns another landlord's prices by copying.
pub fn copying_keeps_secrets(
  edit a: State,
  edit b: State,
  user: User,
  edit tx: Tx,
  id: Text,
  source_id: Text,
) -> ProofOnly<Bool> fails nothing {
  proved require tx.role == Role.landlord.rank() and differ_only_in_secrets(a, b, tx.user_id)
  claim result
  claim differ_only_in_secrets(a, b, tx.user_id)

  first = reply(() => copying.copy_prices(user, edit a, edit tx, id, source_id))
  second = reply(() => copying.copy_prices(user, edit b, edit tx, id, source_id))
  if first is :answered(in_a) and second is :answered(in_b) {
    proof same_members_sorted(in_a.added.by_fix, in_b.added.by_fix, (x, y) => x.0 < y.0)
    proof same_members_sorted(in_a.left_unmarked, in_b.left_unmarked, (x, y) => x < y)
  }

  proof_only(identical(first, second))
}

// ## The four calls that read a price

// main.stet claims that no other call does. Whatever their role, anyone but the apartment's
// landlord is refused in the same words, and changes nothing.
pub fn others_learn_nothing_of_prices(
  edit a: State,
  edit b: State,
  user: User,
  edit tx: Tx,
  id: Text,
  any_id: Text,
  fix: Objection,
  change: Edit<Price>,
  seen: Seen<Int>,
  terms: Terms,
) -> ProofOnly<Bool> fails nothing {
  proved require identical(a, State { ..b, prices: a.prices })
  proved require not is_theirs(a, user.id, id) and not is_theirs(a, tx.user_id, id)
  claim result
  claim identical(a, old a) and identical(b, old b)

  first = (
    reply(() => prices.list(user, a, id)),
    reply(() => prices.set(user, edit a, edit tx, id, fix, change)),
    reply(() => offers.save(user, edit a, edit tx, id, seen, terms)),
    reply(() => copying.copy_prices(user, edit a, edit tx, id, any_id)),
    reply(() => copying.copy_prices(user, edit a, edit tx, any_id, id)),
  )

  second = (
    reply(() => prices.list(user, b, id)),
    reply(() => prices.set(user, edit b, edit tx, id, fix, change)),
    reply(() => offers.save(user, edit b, edit tx, id, seen, terms)),
    reply(() => copying.copy_prices(user, edit b, edit tx, id, any_id)),
    reply(() => copying.copy_prices(user, edit b, edit tx, any_id, id)),
  )

  proof_only(identical(first, second))
}

// ## The two mutations that are given a name

// The proofs above let the contacts differ, and these show that a name is saved nowhere else. Only
// an agent would see a refusal here.
pub fn logging_saves_a_name_only_as_a_contact(
  edit a: State,
  edit b: State,
  agent: Staff,
  edit tx: Tx,
  id: Text,
  report: Report,
  other: Report,
) -> ProofOnly<Bool> {
  proved require identical(a, b)
    and report.viewed_on == other.viewed_on
    and report.needs == other.needs
  claim if succeeds { result }

  _ = viewings.log(agent, edit a, edit tx, id, report)
  _ = viewings.log(agent, edit b, edit tx, id, other)
  proof_only(identical(a, State { ..b, contacts: a.contacts }))
}

pub fn correcting_saves_a_name_only_as_a_contact(
  edit a: State,
  edit b: State,
  agent: Staff,
  edit tx: Tx,
  id: Text,
  number: Int,
  was: Correction,
  made: Correction,
  other: Correction,
) -> ProofOnly<Bool> {
  proved require identical(a, b) and made.viewed_on == other.viewed_on and made.needs == other.needs
  claim if succeeds { result }

  _ = viewings.correct(agent, edit a, edit tx, id, number, Edit.of(was, made))
  _ = viewings.correct(agent, edit b, edit tx, id, number, Edit.of(was, other))
  proof_only(identical(a, State { ..b, contacts: a.contacts }))
}
