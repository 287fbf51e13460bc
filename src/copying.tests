import calls { Edit, Seen }
import tasks
import server/scenarios { TestClient }
import ../share/matching { Terms }
import ./account { signed_in }
import ./apartments { Agency, Listing, agency, elm_street }
import ./main { play }
import ./offers { make_offer, revision }
import ./outcomes { closing }
import ./overviews
import ./people { invited }
import ./prices { delete_viewing, saved, set_price, wont_do }
import ./viewings { report }

// Ana is an agent, and Lou is the landlord of both apartments.
data Pair { ana: TestClient, lou: TestClient, elm: Text, oak: Text }

const oak_avenue = Listing { address: "14 Oak Avenue", description: "", asking_rent: 1800 }

const elms_prices: List<(Objection, Price)> = [
  ("Broken buzzer", Price { once: 80 }),
  ("Damp", Price { once: 500 }),
  ("Dated kitchen", Price { once: 9000, wont_do: true }),
  ("No parking", Price { once: 0 }),
  ("No pets", Price { monthly: 25 }),
  ("Old carpet", Price { once: 2400 }),
]

// Nobody at Oak has raised the damp, and the buzzer is spelled in their way.
const all_five: List<(Objection, Price)> = [
  ("Dated kitchen", Price { once: 9000, wont_do: true }),
  ("No parking", Price { once: 0 }),
  ("No pets", Price { monthly: 25 }),
  ("Old carpet", Price { once: 2400 }),
  ("broken buzzer", Price { once: 80 }),
]

// Elm has one visitor and `elms_prices`. Oak has four visitors, and nothing priced or marked.
fn elm_and_oak() -> Pair {
  Agency { ana, lou, lou_id, id: elm } = agency()
  _ = ana.send(Server.viewings.log(elm, report("Raj", 2000, ["Broken buzzer", "Damp"])))
  for (fix, price) in elms_prices { set_price(lou, elm, fix, price) }

  oak = ana.send(Server.apartments.add(oak_avenue, lou_id))
  for visitor in [
    report("Ida", 1800, ["No pets"]),
    report("Ben", 1750, ["broken buzzer"]),
    report("Cy", 1800, ["Dated kitchen"]),
    report("Di", 1700, ["Old carpet"]),
  ] {
    _ = ana.send(Server.viewings.log(oak, visitor))
  }

  Pair { ana, lou, elm, oak }
}

fn copied(caller: TestClient, id: Str, source_id: Str) -> List<(Objection, Price)> {
  caller.send(Server.copying.copy_prices(id, source_id)).added.by_fix
}

fn lease_elm(pair: Pair) {
  make_offer(pair.lou, pair.elm, 2000, ["Broken buzzer", "Damp"])
  pair.ana.send(closing(pair.elm, 1, :signed))
}

test "a copy brings the checklist's fixes, and the typed ones that are raised here" with scenarios {
  play(() => {
    Pair { lou, elm, oak, .. } = elm_and_oak()
    overviews_before = lou.send(Server.overviews.list())
    expect copied(lou, oak, elm) == all_five
    expect saved(lou, oak) == all_five and saved(lou, elm) == elms_prices
    expect lou.send(Server.overviews.list()) == overviews_before
    expect copied(lou, oak, elm).is_empty() and copied(lou, elm, elm).is_empty()
  })
}

test "a fix with a price or a mark is left just as it is, even if it's free" with scenarios {
  own = each(Price { once: 0 }, Price { monthly: 40 }, wont_do)
  play(() => {
    Pair { lou, elm, oak, .. } = elm_and_oak()
    for (fix, _) in all_five { set_price(lou, oak, fix, own) }
    expect copied(lou, oak, elm).is_empty()
    expect saved(lou, oak) == all_five.map(it => (it.0, own))
  })
}

test "a price is copied after its objection has left the log there" with scenarios {
  play(() => {
    Pair { ana, lou, elm, oak } = elm_and_oak()
    delete_viewing(ana, elm, 1)
    expect copied(lou, oak, elm) == all_five
  })
}

test "a fix in the offer that's out gets its price, but not its mark" with scenarios {
  play(() => {
    Pair { ana, lou, elm, oak } = elm_and_oak()
    set_price(lou, elm, "Broken buzzer", wont_do)
    make_offer(lou, oak, 1750, ["Dated kitchen", "broken buzzer"])
    reply = lou.send(Server.copying.copy_prices(oak, elm))
    expect reply.left_unmarked == ["Dated kitchen", "broken buzzer"]
    expect reply.added.by_fix == saved(lou, oak)
    expect saved(lou, oak) == [
      ("Dated kitchen", Price { once: 9000 }),
      ("No parking", Price { once: 0 }),
      ("No pets", Price { monthly: 25 }),
      ("Old carpet", Price { once: 2400 }),
    ]
    ana.send(closing(oak, 3, :signed, revision: 1))
  })
}

test "a leased apartment can be copied from, but not into" with scenarios {
  play(() => {
    pair = elm_and_oak()
    Pair { lou, elm, oak, .. } = pair
    lease_elm(pair)
    expect copied(lou, oak, elm) == all_five
    set_price(lou, oak, "No washer", Price { once: 600 })
    expect copied(lou, elm, oak) fails e and e.message == "This apartment has already been leased."
    expect saved(lou, elm) == elms_prices
  })
}

test "only the landlord of both apartments copies" with scenarios {
  is_leased = each(false, true)
  play(() => {
    (pair, (max, max_id)) = (elm_and_oak(), invited("max"))
    Pair { ana, lou, elm, oak } = pair
    ash = ana.send(Server.apartments.add(elm_street, max_id))
    set_price(max, ash, "No washer", wont_do)
    if is_leased { lease_elm(pair) }

    for other in [elm, oak, "nowhere"] {
      for (id, source_id) in [(ash, other), (other, ash), (oak, other)] {
        expect copied(max, id, source_id) fails e
          and e.kind is :not_found
          and e.message == "We can't find that apartment."
      }
    }

    for agent in [copy ana, signed_in("admin")] {
      expect copied(agent, oak, elm) fails e
        and e.message == "Only the landlord can see or change their prices."
    }

    expect saved(max, ash) == [("No washer", wont_do)]
    expect saved(lou, oak).is_empty() and saved(lou, elm) == elms_prices
  })
}

test "of a copy and a new price that are sent at once, neither overwrites the other"
    with scenarios {
  play(() => {
    Pair { lou, elm, oak, .. } = elm_and_oak()
    pricing = Server.prices.set(oak, "No pets", Edit.of(Price {}, Price { monthly: 40 }))
    counts = simulate(only: [], () => tasks.map_index(3, i => {
      if i > 0 { return copied(lou, oak, elm).size }
      if lou.post_call(pricing).status() == 200 { 1 } else { 0 }
    }))

    expect counts.sum() == 5
    expect saved(lou, oak)[2]
      == ("No pets", Price { monthly: if counts[0] == 1 { 40 } else { 25 } })
  })
}

test "a copied mark and an offer of that fix that are sent at once don't both stand"
    with scenarios {
  play(() => {
    Pair { lou, elm, oak, .. } = elm_and_oak()
    offering = Server.offers.save(oak, Seen.of(0), Terms { rent: 1800, fixes: ["Dated kitchen"] })
    copying = Server.copying.copy_prices(oak, elm)
    statuses = simulate(only: [], () => tasks.map_index(2, i => {
      if i == 0 { lou.post_call(copying).status() } else { lou.post_call(offering).status() }
    }))

    is_offered = revision(lou, oak) == 1
    expect statuses == [200, if is_offered { 200 } else { 400 }]
    expect saved(lou, oak)[0] == ("Dated kitchen", Price { once: 9000, wont_do: not is_offered })
  })
}
