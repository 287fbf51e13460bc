import calls { Edit, Seen }
import server/access_test { Customer }
import server/scenarios { TestClient, anonymous }
import server/two_worlds
import ../share/matching { Terms }
import ../share/pricing { Price }
import ../share/reports { Report }
import ./apartments { Listing }
import ./callbacks
import ./copying
import ./main { play }
import ./offers
import ./outcomes
import ./people
import ./prices
import ./roles { Role }
import ./scenes {
  Agency, after_offer, after_pricing, close_request, correction, delete_request, elm_street,
  make_offer, report, set_price, wont_do,
}
import ./users { invited, joined, signed_in }
import ./viewings

// What `caller` is told when they try to save an offer, withdraw one, list the prices, and list the
// apartments to copy from.
fn messages_for(caller: TestClient, id: Str) -> List<Text> {
  [
    caller.post_call(Server.offers.save(id, Seen.of(0), Terms { rent: 1800, fixes: [] })),
    caller.post_call(Server.offers.withdraw(id, Seen.of(0))),
    caller.post_call(Server.prices.list(id)),
    caller.post_call(Server.copying.sources(id)),
  ].map(reply => if reply.status() == 200 { "" } else { reply.text_at("message") })
}

test "only agents are told that an apartment is someone else's, and only if it exists"
    with scenarios {
  play(() => {
    (Agency { ana, id, .. }, admin, (max, _)) =
      (scenes.agency(), signed_in("admin"), invited("max"))
    not_found = List.filled(4, Text("We can't find that apartment."))
    for caller in [copy ana, copy admin, copy max] {
      expect messages_for(caller, "nowhere") == not_found
    }

    expect messages_for(max, id) == not_found

    no_saving = "Only the landlord can change the offer."
    no_withdrawing = "Only the landlord or an admin can withdraw the offer."
    no_prices = "Only the landlord can see or change their prices."
    expect messages_for(ana, id) == [no_saving, no_withdrawing, no_prices, no_prices]
    expect messages_for(admin, id) == [no_saving, "", no_prices, no_prices]
  })
}

// This fails if a user can see or change what's another's, or use what's only for staff. It finds
// each export by itself.
test "each route keeps users apart" with scenarios {
  set_time_limit(5m)
  access_test.run(play, set_up_users, [
    :shared("/_calls/account/join"),
    :shared("/_calls/reset/*"),
  ])
}

// The test above lets a `:shared` route send anything. This one plays a scene twice, changing only
// a secret, and fails if any route then sends an outsider something different. So do the next two.
test "only agents can tell what a member's email address is" with scenarios {
  set_time_limit(5m)
  two_worlds.run(play, worlds => {
    (admin, (bo, _)) = (signed_in("admin"), invited("bo"))
    _ = worlds.secretly_either(
      owner: admin,
      outsiders: [bo, anonymous()],
      () => admin.post_call(Server.people.invite("Ann", "ann@example.com", :landlord)),
      () => admin.post_call(Server.people.invite("Ann", "amy@example.com", :landlord)),
    )

    // The test can't make up these calls by itself.
    _ = bo.post_call(Server.apartments.add(elm_street, "ann@example.com"))
    _ = bo.post_call(Server.outcomes.no_answer("ann@example.com", 1))
  })
}

test "a landlord can't tell who a visitor is, even one who signs" with scenarios {
  set_time_limit(5m)
  two_worlds.run(play, worlds => {
    Agency { ana, lou, id, .. } = after_offer()
    kit = report("Kit", 1900, ["No pets"])
    other = Report { ..kit, name: "Rosalind", reach: "ros@example.com", note: "Has a beagle." }
    _ = worlds.secretly_either(
      owner: ana,
      outsiders: [copy lou, anonymous()],
      () => ana.post_call(Server.viewings.log(id, kit)),
      () => ana.post_call(Server.viewings.log(id, other)),
    )

    // A refusal mustn't confirm a guess.
    _ = lou.post_call(Server.viewings.log(id, kit))
    _ = lou.post_call(Server.viewings.correct(id, 6, correction(kit, kit)))
    _ = lou.post_call(Server.outcomes.no_answer(id, 6))
    _ = lou.post_call(delete_request(lou, id))

    make_offer(lou, id, 1900, ["No pets"])
    ana.send(close_request(id, 6, :signed, revision: 2))
    var guess = copy ana.send(Server.callbacks.for_apartment(id)).closed[0]
    guess.name = kit.name
    _ = lou.post_call(Server.outcomes.reopen(id, Seen.of(guess)))
  })
}

test "a landlord can't tell what's offered on another's apartment" with scenarios {
  set_time_limit(5m)
  two_worlds.run(play, worlds => {
    Agency { lou, id, .. } = after_offer()
    (max, _) = invited("max")
    withdrawing = Server.offers.withdraw(id, Seen.of(1))
    _ = worlds.secretly(
      owner: lou,
      outsiders: [copy max, anonymous()],
      () => lou.post_call(withdrawing),
    )
    _ = max.post_call(withdrawing)
  })
}

test "nobody else can tell what a landlord has priced or marked" with scenarios {
  set_time_limit(5m)
  two_worlds.run(play, worlds => {
    Agency { ana, lou, id, .. } = after_pricing()
    ((max, max_id), admin) = (invited("max"), signed_in("admin"))
    make_offer(lou, id, 1850, ["No pets"])
    maxs_id = ana.send(Server.apartments.add(elm_street, max_id))
    others = [copy ana, copy admin, copy max, anonymous()]
    repricing = Server.prices.set(id, "No pets", Edit.of(Price { monthly: 25 }, Price { once: 1 }))
    _ = worlds.secretly(owner: lou, outsiders: others, () => {
      set_price(lou, id, "Broken buzzer", wont_do)
      lou.post_call(repricing)
    })

    // A refusal mustn't confirm a guess.
    for other in others {
      _ = other.post_call(repricing)
      _ = other.post_call(Server.copying.copy_prices(maxs_id, id))
      _ = other.post_call(Server.copying.copy_prices(id, maxs_id))
      _ = other.post_call(Server.outcomes.no_answer(id, 1))
      _ = other.post_call(Server.offers.save(id, Seen.of(1), Terms {
        rent: 1700,
        fixes: ["Broken buzzer"],
      }))
    }

    _ = ana.post_call(Server.apartments.reassign(id, max_id))
    _ = ana.post_call(delete_request(ana, id))
  })
}

// privacy.stet takes a landlord's own ids as given, so it would miss an id that counted the others.
test "a landlord can't tell that another's apartment was added before theirs" with scenarios {
  set_time_limit(5m)
  two_worlds.run(play, worlds => {
    Agency { ana, lou_id, id, .. } = after_offer()
    (max, max_id) = invited("max")
    _ = worlds.secretly(
      owner: ana,
      outsiders: [copy max, anonymous()],
      () => ana.post_call(
        Server.apartments.add(Listing { ..elm_street, address: "3 Oak Lane" }, lou_id)
      ),
    )
    _ = ana.send(Server.apartments.add(elm_street, max_id))

    _ = max.post_call(Server.outcomes.no_answer(id, 1))
    _ = max.post_call(delete_request(ana, id))
  })
}

// List what a lower role may use after `except`, so that a route that's added later is refused too.
const only_for_admins = """
  /_calls/people/* except /_calls/people/list /_calls/people/invite /_calls/people/withdraw
  /_calls/people/set_disabled
  """

// This is called for each of two users, on one server. If the test can't make an export work, it
// prints a line to add here, and a release waits for that.
fn set_up_users(name: Str) -> Customer {
  ((user, user_id), signed_out, admin) = (invited(name), joined("old-{name}"), signed_in("admin"))
  expect signed_out.post("/_calls/sign_out", "").status() == 204
  ((clerk, _), (leaver, leaver_id)) =
    (invited("clerk-{name}", :agent), invited("left-{name}", :agent))

  // `user` has an apartment, so the test can't promote them by itself.
  (_, recruit_id) = invited("recruit-{name}")
  for role in [Role.agent, Role.admin] { admin.send(Server.people.set_role(recruit_id, role)) }

  fill_apartment(name, clerk, user, user_id)
  Customer {
    people: [user],
    staff: [copy admin, copy clerk],  // They may see every user's data.
    staff_only: [
      "/_calls/people/*",
      "/_calls/apartments/*",
      "/_calls/viewings/*",
      "/_calls/outcomes/*",
      "/_calls/callbacks/* except /_calls/callbacks/count",
    ],
    refused: [
      (signed_out, "/_calls/account/my_name"),
      (clerk, only_for_admins),
      (clerk, "/_calls/apartments/reassign"),
    ],
    leavers: [(leaver, admin.new_call(Server.people.set_disabled(leaver_id, true)))],
  }
}

// Each text has the landlord's name in it, which is how the test recognizes a leak.
fn fill_apartment(name: Str, agent: TestClient, landlord: TestClient, landlord_id: Str) {
  listing = Listing { address: "1 {name} Street", description: "{name}'s", asking_rent: 2000 }
  id = agent.send(Server.apartments.add(listing, landlord_id))
  _ = agent.send(Server.apartments.update(id, Edit.of(listing, listing)))
  signed_in("admin").send(Server.apartments.reassign(id, landlord_id))
  mistake = agent.send(Server.apartments.add(listing, landlord_id))
  set_price(landlord, mistake, "Old carpet", Price { once: 2400 })
  _ = landlord.send(Server.copying.copy_prices(id, mistake))
  agent.send(delete_request(agent, mistake))

  visitor = report("{name}'s visitor", 1900, ["{name}'s buzzer", "No pets"])
  unnamed = Report { ..visitor, name: "Someone" }
  _ = agent.send(Server.viewings.log(id, unnamed))
  _ = agent.send(Server.viewings.correct(id, 1, correction(unnamed, visitor)))
  _ = agent.send(Server.viewings.log(id, report("{name}'s mistake", 1900, [])))
  agent.send(Server.viewings.delete(id, Seen.of(agent.send(Server.viewings.one(id, 2)))))

  set_price(landlord, id, "{name}'s buzzer", Price { once: 80, monthly: 5 })
  make_offer(landlord, id, 1950, [])
  landlord.send(Server.offers.withdraw(id, Seen.of(1)))
  make_offer(landlord, id, 1900, visitor.needs.objections)
  agent.send(Server.outcomes.no_answer(id, 1))
  agent.send(close_request(id, 1, :declined, revision: 3))
  agent.send(
    Server.outcomes.reopen(id, Seen.of(agent.send(Server.callbacks.for_apartment(id)).closed[0]))
  )
}
