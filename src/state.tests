// These tests break each rule on purpose. The mutations never do, so nothing else would notice if a
// rule were weakened or removed.
import time
import ../share/matching { Needs, Terms }
import ../share/pricing { Price }
import ./access
import ./rows { Listing }

fn apartment_of(landlord_id: Str, asking_rent: Int = 2000) -> Apartment {
  Apartment {
    landlord_id,
    listing: Listing { address: "12 Elm Street", description: "", asking_rent },
    last_visitor: 3,
  }
}

fn dog_owner(limit: Int) -> Viewing {
  Viewing {
    agent_id: "ana",
    viewed_on: time.date(Moment.epoch()),
    needs: Needs { limit, objections: ["No pets"] },
  }
}

fn set_counter(edit db: State, number: Int) {
  _ = db.apartments.update("elm", apartment => { apartment.last_visitor = number })
}

fn add_visitor(edit db: State, number: Int, limit: Int) {
  set_counter(edit db, max(number, db.last_visitor("elm")))
  db.viewings.put(("elm", number), dog_owner(limit))
  db.contacts.put(("elm", number), access.for_agents(Contact {
    name: "Tom",
    reach: "555",
    note: "",
  }))
}

// Lou owns the apartment "elm". Visitors 1 and 2 would pay $1,900, and visitor 3 a dollar less.
fn listed() -> State {
  var db = State {}
  db.apartments.insert("elm", apartment_of("lou"))
  for i, limit in [1900, 1900, 1899] { add_visitor(edit db, i + 1, limit) }
  db
}

fn pets_for(rent: Int, revision: Int) -> Offer {
  Offer { revision, terms: Terms { rent, fixes: ["No pets"] } }
}

// Lou has offered to allow pets, at $1,900.
fn offered() -> State {
  var db = listed()
  db.offers.put("elm", pets_for(1900, 2))
  db
}

// Returns the name of the rule that an edit breaks, or "". Ana is an agent.
fn broken_by(user_id: Str, before: State, make_edit: fn(edit State)) -> Text {
  role = match user_id {
    "admin" => Role.admin
    "ana" => Role.agent
    else => Role.landlord
  }

  var after = copy before, tx = saved_state.fake_tx(user_id, Moment.epoch(), role.rank())
  make_edit(edit after)
  saved_state.run_rules(before, after, edit tx)
  if tx.broken_rule is some(rule) { "{rule.text()}" } else { "" }
}

test "only an agent can set someone else's name" {
  expect broken_by(each("lou", "ana"), listed(), db => db.names.put("lou", "Lou")) == ""
  expect broken_by("max", listed(), db => db.names.put("lou", "Lou")).contains("else's name")
}

test "only an agent changes an apartment, and not its landlord while there's an offer" {
  expect broken_by("ana", listed(), db => db.apartments.put("elm", apartment_of("lou", 1900))) == ""
  expect broken_by("lou", listed(), db => db.apartments.put("elm", apartment_of("lou", 1900)))
    .contains("only an agent")
  expect broken_by("admin", offered(), db => db.apartments.put("elm", apartment_of("max")))
    .contains("inherits")
}

test "no landlord inherits the notice that the agency withdrew another's offer" {
  var withdrawn = listed()
  withdrawn.offers.put("elm", Offer { revision: 3, is_withdrawn_by_agency: true })
  expect broken_by("admin", withdrawn, db => db.apartments.put("elm", apartment_of("max")))
    .contains("inherits")
}

test "only an admin changes an apartment's landlord" {
  expect broken_by("admin", listed(), db => db.apartments.put("elm", apartment_of("max"))) == ""
  expect broken_by("ana", listed(), db => db.apartments.put("elm", apartment_of("max")))
    == "only an admin changes an apartment's landlord"
}

test "only an admin deletes an apartment that has viewings" {
  var unseen = listed()
  for number in 1..=3 { unseen.forget_visitor("elm", number) }
  expect broken_by("ana", unseen, db => db.apartments.remove("elm")) == ""

  user_id = each("ana", "admin")
  broken = broken_by(user_id, listed(), db => {
    for number in 1..=3 { db.forget_visitor("elm", number) }
    db.apartments.remove("elm")
  })

  expect if user_id == "admin" { broken == "" } else { broken.contains("only an admin") }
}

test "no apartment's landlord is an agent" {
  role = each(Role.landlord, Role.agent, Role.admin)
  var tx = saved_state.fake_tx("admin", Moment.epoch(), Role.admin.rank())
  lou = members.add_account(edit tx, "lou@example.com", members.no_password(), database)
  members.set_role(edit tx, lou.id, role.rank(), members.allowed_by_app(), database)

  var db = State {}
  db.apartments.insert("elm", apartment_of(lou.id))
  saved_state.run_rules(db, db, edit tx)
  broken = if tx.broken_rule is some(rule) { "{rule.text()}" } else { "" }
  expect broken == if role is :landlord { "" } else { "no apartment's landlord is an agent" }
}

test "only an agent changes the log" {
  expect broken_by("ana", listed(), db => add_visitor(edit db, 4, 1800)) == ""
  expect broken_by("lou", listed(), db => db.viewings.put(("elm", 1), dog_owner(1800)))
    .contains("only an agent")
  expect broken_by("lou", listed(), db => db.contacts.remove(("elm", 1))).contains("only an agent")
}

test "only the landlord saves an offer" {
  expect broken_by("lou", offered(), db => db.offers.put("elm", pets_for(1800, 3))) == ""
  user_id = each("admin", "ana", "max")
  expect broken_by(user_id, offered(), db => db.offers.put("elm", pets_for(1800, 3)))
    .contains("only the landlord")
}

test "only the landlord or an admin withdraws an offer" {
  user_id = each("lou", "admin", "ana", "max")
  broken = broken_by(user_id, offered(), db => db.offers.put("elm", Offer { revision: 3 }))
  expect if user_id is "lou" | "admin" { broken == "" } else { broken.contains("or an admin") }
}

test "an admin's withdrawal makes a new revision, and leaves a lease alone" {
  expect broken_by("admin", offered(), db => db.offers.put("elm", Offer { revision: 2 }))
    .contains("new revision")
  expect broken_by("admin", offered(), db => db.offers.remove("elm")).contains("new revision")
  expect broken_by("admin", settled(), db => db.offers.put("elm", Offer { revision: 3 }))
    .contains("leased apartment")
}

test "each change to an offer makes a new revision" {
  expect broken_by("lou", offered(), db => db.offers.put("elm", pets_for(1800, 2)))
    .contains("new revision")
  expect broken_by("lou", offered(), db => db.offers.remove("elm")).contains("new revision")
}

test "an offer is never above the asking rent" {
  expect broken_by("lou", offered(), db => db.offers.put("elm", pets_for(2001, 3)))
    .contains("asking rent")
  expect broken_by("ana", offered(), db => db.apartments.put("elm", apartment_of("lou", 1899)))
    .contains("asking rent")
}

test "no offer fixes what can't be fixed" {
  terms = Terms { rent: 1900, fixes: ["Damp", each("Too small", "Location", "No elevator")] }
  expect broken_by("lou", offered(), db => db.offers.put("elm", Offer { revision: 3, terms }))
    .contains("can't be fixed")
}

test "no offer makes up an objection" {
  var logged = listed()
  logged.offers.put("elm", Offer { revision: 2, terms: Terms { rent: 1900, fixes: ["Mice"] } })
  for (key, objection) in [(("elm", 3), "Damp"), (("oak", 1), "Mold")] {
    logged.viewings.put(key, Viewing {
      ..dog_owner(1900),
      needs: Needs { limit: 1900, objections: [objection] },
    })
  }

  for fix in ["No washer", "Mice", "Damp", "damp", "Mold"] {
    offer = Offer { revision: 3, terms: Terms { rent: 1800, fixes: ["No pets", fix] } }
    expect broken_by("lou", logged, db => db.offers.put("elm", offer))
      == if fix is "damp" | "Mold" { "no offer makes up an objection" } else { "" }
  }
}

fn answer(visitor: Int, offer_revision: Int = 2, rent: Int = 1900) -> Closing {
  Closing {
    visitor,
    offer_revision,
    terms: Terms { rent, fixes: ["No pets"] },
    agent_id: "ana",
    closed_at: Moment.epoch(),
  }
}

fn broken_by_closing(user_id: Str, closing: Closing, is_lease: Bool) -> Text {
  broken_by(user_id, offered(), db => {
    if is_lease {
      db.leases.put("elm", closing)
    } else {
      db.final_noes.put(("elm", closing.visitor), closing)
    }
  })
}

test "a callback is closed by an agent, against the current offer, for a listed visitor" {
  is_lease = each(true, false)
  expect broken_by_closing("ana", answer(1), is_lease) == ""
  expect broken_by_closing("lou", answer(1), is_lease).contains("only an agent")
  expect broken_by_closing("ana", answer(1, offer_revision: 1), is_lease).contains("current offer")
  expect broken_by_closing("ana", answer(1, rent: 1800), is_lease).contains("current offer")
  expect broken_by_closing("ana", answer(3), is_lease).contains("listed visitor")
}

test "a leased apartment gets no other lease or offer" {
  var leased = offered()
  leased.leases.put("elm", answer(1))
  expect broken_by("ana", leased, db => db.leases.put("elm", answer(2))) != ""
  expect broken_by("lou", leased, db => db.offers.put("elm", pets_for(2000, 3)))
    .contains("leased apartment")
}

// Visitor 1 has signed, after visitor 2 gave a final no.
fn settled() -> State {
  var db = offered()
  db.final_noes.put(("elm", 2), answer(2))
  db.leases.put("elm", answer(1))
  db
}

test "a final no isn't rewritten to a later offer" {
  var declined = offered()
  declined.final_noes.put(("elm", 2), answer(2, offer_revision: 1, rent: 1800))
  expect broken_by("ana", declined, db => db.final_noes.put(("elm", 2), answer(2)))
    .contains("listed visitor")
}

test "only an agent reopens a callback, or notes a missed call" {
  call = MissedCall { offer_revision: 2, agent_id: "lou", called_at: Moment.epoch() }
  expect broken_by("lou", offered(), db => db.missed_calls.put(("elm", 1), call))
    .contains("only an agent")
  expect broken_by("lou", settled(), db => db.leases.remove("elm")).contains("only an agent")
  expect broken_by("lou", settled(), db => db.final_noes.remove(("elm", 2)))
    .contains("only an agent")
}

test "no other work reopens a callback" {
  (is_lease, work) = (each(true, false), each("none", "listing", "viewing", "missed call"))
  call = MissedCall { offer_revision: 2, agent_id: "ana", called_at: Moment.epoch() }
  broken = broken_by("ana", settled(), db => {
    if is_lease { db.leases.remove("elm") } else { db.final_noes.remove(("elm", 2)) }
    if work == "listing" { db.apartments.put("elm", apartment_of("lou", 2100)) }
    if work == "viewing" { db.forget_visitor("elm", 3) }
    if work == "missed call" { db.missed_calls.put(("elm", 3), call) }
  })

  expect broken == if work == "none" { "" } else { "no other work reopens a callback" }
}

test "a leased apartment takes no new viewing" {
  expect broken_by("ana", settled(), db => add_visitor(edit db, 4, 1800)).contains("no new viewing")
}

test "a closed visitor's limit and objections don't change" {
  changed = each(dog_owner(1950), Viewing {
    ..dog_owner(1900),
    needs: Needs { limit: 1900, objections: [] },
  })

  expect broken_by("ana", settled(), db => db.viewings.put(("elm", 3), changed)) == ""
  for number in [1, 2] {
    expect broken_by("ana", settled(), db => db.viewings.put(("elm", number), changed))
      .contains("closed visitor")
  }
}

test "the viewing of one who signed stays" {
  expect broken_by("ana", settled(), db => db.forget_visitor("elm", 2)) == ""
  expect broken_by("ana", settled(), db => db.forget_visitor("elm", 1)).contains("one who signed")
}

test "a visitor's number is never given again" {
  var without_3 = listed()
  without_3.forget_visitor("elm", 3)
  expect broken_by("ana", without_3, db => add_visitor(edit db, 3, 1800)).contains("given again")
  expect broken_by("ana", without_3, db => set_counter(edit db, 2)).contains("given again")

  uncounted = broken_by("ana", without_3, db => {
    add_visitor(edit db, 4, 1800)
    set_counter(edit db, 3)
  })

  expect uncounted.contains("given again")
}

test "a visitor's name is kept just as long as their viewing" {
  expect broken_by("ana", listed(), db => db.viewings.remove(("elm", 1))).contains("name is kept")
  expect broken_by("ana", listed(), db => db.contacts.remove(("elm", 1))).contains("name is kept")
  expect broken_by("admin", listed(), db => db.apartments.remove("elm")).contains("name is kept")
}

test "only the landlord changes a price or a mark, and not under a lease" {
  price = each(Price { once: 0 }, Price { wont_do: true }, Price {})
  var vacant = listed(), leased = settled()
  vacant.prices.set("elm", "Damp", Price { once: 80 })
  leased.prices.set("elm", "Damp", Price { once: 80 })
  expect broken_by("lou", vacant, db => db.prices.set("elm", "Damp", price)) == ""
  expect broken_by("lou", leased, db => db.prices.set("elm", "Damp", price)).contains("a price")
  for user_id in ["admin", "ana", "max"] {
    expect broken_by(user_id, vacant, db => db.prices.set("elm", "Damp", price)).contains("a price")
  }

  expect broken_by("lou", vacant, db => db.prices.set("oak", "Damp", Price { once: 80 }))
    .contains("a price")
}

test "prices and marks go when their apartment moves or is deleted" {
  (is_moved, is_erased) = (each(true, false), each(true, false))
  var priced = State {}
  priced.apartments.insert("elm", apartment_of("lou"))
  priced.prices.set("elm", "Damp", Price { once: 80 })
  broken = broken_by("admin", priced, db => {
    if is_moved {
      db.apartments.put("elm", apartment_of("max"))
    } else {
      db.apartments.remove("elm")
    }

    if is_erased { db.prices.erase("elm") }
  })

  expect if is_erased { broken == "" } else { broken.contains("prices and marks go") }
}

test "no offer that's out has a fix that its landlord won't do" {
  rule = "no offer that's out has a fix that its landlord won't do"
  (fix, mark) = (each("No pets", "no PETS", "Damp"), Price { wont_do: true })
  expected = if fix == "Damp" { "" } else { rule }
  expect broken_by("lou", offered(), db => db.prices.set("elm", fix, mark)) == expected

  var marked = listed()
  marked.prices.set("elm", fix, mark)
  expect broken_by("lou", marked, db => db.offers.put("elm", pets_for(1900, 1))) == expected
}
