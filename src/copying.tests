import calls { Edit, Seen }
import tasks
import test_tabs { BrowserTab, css }
import server/scenarios { TestClient, becomes_true, kill, start, wait }
import ../share/matching { Terms }
import ./apartments { Listing }
import ./main { play }
import ./offers
import ./overviews
import ./prices
import ./scenes {
  Agency, agency, carpet, cheapest_for, cheapest_text, close_request, delete_request,
  delete_viewing, elm_street, enter_price, kitchen, log_all, make_offer, pets, report, revision,
  saved_prices, set_price, toggle_mark, wont_do,
}
import ./users { invited, signed_in }
import ./viewings

// Ana is an agent, and Lou is the landlord of both apartments.
data Pair { ana: TestClient, lou: TestClient, elm: Text, oak: Text }

const oak_avenue = Listing { address: "14 Oak Avenue", description: "", asking_rent: 1800 }

const elms_prices: List<(Objection, Price)> = [
  ("Broken buzzer", Price { once: 80 }),
  ("Damp", Price { once: 500 }),
  ("Dated kitchen", Price { once: 9000, wont_do: true }),
  ("No parking", Price { once: 0 }),
  ("No pets", Price { monthly: 25 }),
  ("Old carpet", Price { once: 2400 }),
]

// Nobody at Oak has raised the damp, and the buzzer is spelled in their way.
const all_five: List<(Objection, Price)> = [
  ("Dated kitchen", Price { once: 9000, wont_do: true }),
  ("No parking", Price { once: 0 }),
  ("No pets", Price { monthly: 25 }),
  ("Old carpet", Price { once: 2400 }),
  ("broken buzzer", Price { once: 80 }),
]

// Elm has one visitor and `elms_prices`. Oak has four visitors, and nothing priced or marked.
fn elm_and_oak() -> Pair {
  Agency { ana, lou, lou_id, id: elm } = agency()
  _ = ana.send(Server.viewings.log(elm, report("Raj", 2000, ["Broken buzzer", "Damp"])))
  for (fix, price) in elms_prices { set_price(lou, elm, fix, price) }

  oak = ana.send(Server.apartments.add(oak_avenue, lou_id))
  log_all(ana, oak, [
    report("Ida", 1800, ["No pets"]),
    report("Ben", 1750, ["broken buzzer"]),
    report("Cy", 1800, ["Dated kitchen"]),
    report("Di", 1700, ["Old carpet"]),
  ])
  Pair { ana, lou, elm, oak }
}

fn copied(caller: TestClient, id: Str, source_id: Str) -> List<(Objection, Price)> {
  caller.send(Server.copying.copy_prices(id, source_id)).added.by_fix
}

fn lease_elm(pair: Pair) {
  make_offer(pair.lou, pair.elm, 2000, ["Broken buzzer", "Damp"])
  pair.ana.send(close_request(pair.elm, 1, :signed))
}

test "a copy brings the checklist's fixes, and the typed ones that are raised here" with scenarios {
  play(() => {
    Pair { lou, elm, oak, .. } = elm_and_oak()
    overviews_before = lou.send(Server.overviews.list())
    expect copied(lou, oak, elm) == all_five
    expect saved_prices(lou, oak) == all_five and saved_prices(lou, elm) == elms_prices
    expect lou.send(Server.overviews.list()) == overviews_before
    expect copied(lou, oak, elm).is_empty() and copied(lou, elm, elm).is_empty()
  })
}

test "a fix with a price or a mark is left just as it is, even if it's free" with scenarios {
  own = each(Price { once: 0 }, Price { monthly: 40 }, wont_do)
  play(() => {
    Pair { lou, elm, oak, .. } = elm_and_oak()
    for (fix, _) in all_five { set_price(lou, oak, fix, own) }
    expect copied(lou, oak, elm).is_empty()
    expect saved_prices(lou, oak) == all_five.map(it => (it.0, own))
  })
}

test "a price is copied after its objection has left the log there" with scenarios {
  play(() => {
    Pair { ana, lou, elm, oak } = elm_and_oak()
    delete_viewing(ana, elm, 1)
    expect copied(lou, oak, elm) == all_five
  })
}

test "a fix in the offer that's out gets its price, but not its mark" with scenarios {
  play(() => {
    Pair { ana, lou, elm, oak } = elm_and_oak()
    set_price(lou, elm, "Broken buzzer", wont_do)
    make_offer(lou, oak, 1750, ["Dated kitchen", "broken buzzer"])
    reply = lou.send(Server.copying.copy_prices(oak, elm))
    expect reply.left_unmarked == ["Dated kitchen", "broken buzzer"]
    expect reply.added.by_fix == saved_prices(lou, oak)
    expect saved_prices(lou, oak) == [
      ("Dated kitchen", Price { once: 9000 }),
      ("No parking", Price { once: 0 }),
      ("No pets", Price { monthly: 25 }),
      ("Old carpet", Price { once: 2400 }),
    ]
    ana.send(close_request(oak, 3, :signed, revision: 1))
  })
}

test "a leased apartment can be copied from, but not into" with scenarios {
  play(() => {
    pair = elm_and_oak()
    Pair { lou, elm, oak, .. } = pair
    lease_elm(pair)
    expect copied(lou, oak, elm) == all_five
    set_price(lou, oak, "No washer", Price { once: 600 })
    expect copied(lou, elm, oak) fails e and e.message == "This apartment has already been leased."
    expect saved_prices(lou, elm) == elms_prices
  })
}

test "only the landlord of both apartments copies" with scenarios {
  is_leased = each(false, true)
  play(() => {
    (pair, (max, max_id)) = (elm_and_oak(), invited("max"))
    Pair { ana, lou, elm, oak } = pair
    ash = ana.send(Server.apartments.add(elm_street, max_id))
    set_price(max, ash, "No washer", wont_do)
    if is_leased { lease_elm(pair) }

    for other in [elm, oak, "nowhere"] {
      for (id, source_id) in [(ash, other), (other, ash), (oak, other)] {
        expect copied(max, id, source_id) fails e
          and e.kind is :not_found
          and e.message == "We can't find that apartment."
      }
    }

    for agent in [copy ana, signed_in("admin")] {
      expect copied(agent, oak, elm) fails e
        and e.message == "Only the landlord can see or change their prices."
    }

    expect saved_prices(max, ash) == [("No washer", wont_do)]
    expect saved_prices(lou, oak).is_empty() and saved_prices(lou, elm) == elms_prices
  })
}

test "of a copy and a new price that are sent at once, neither overwrites the other"
    with scenarios {
  play(() => {
    Pair { lou, elm, oak, .. } = elm_and_oak()
    pricing = Server.prices.set(oak, "No pets", Edit.of(Price {}, Price { monthly: 40 }))
    counts = simulate(only: [], () => tasks.map_index(3, i => {
      if i > 0 { return copied(lou, oak, elm).size }
      if lou.post_call(pricing).status() == 200 { 1 } else { 0 }
    }))

    expect counts.sum() == 5
    expect saved_prices(lou, oak)[2]
      == ("No pets", Price { monthly: if counts[0] == 1 { 40 } else { 25 } })
  })
}

test "a copied mark and an offer of that fix that are sent at once don't both stand"
    with scenarios {
  play(() => {
    Pair { lou, elm, oak, .. } = elm_and_oak()
    offering = Server.offers.save(oak, Seen.of(0), Terms { rent: 1800, fixes: ["Dated kitchen"] })
    copying = Server.copying.copy_prices(oak, elm)
    statuses = simulate(only: [], () => tasks.map_index(2, i => {
      if i == 0 { lou.post_call(copying).status() } else { lou.post_call(offering).status() }
    }))

    is_offered = revision(lou, oak) == 1
    expect statuses == [200, if is_offered { 200 } else { 400 }]
    expect saved_prices(lou, oak)[0]
      == ("Dated kitchen", Price { once: 9000, wont_do: not is_offered })
  })
}

test "a landlord's other apartments are listed for them alone, newest first" with scenarios {
  play(() => {
    (Pair { ana, lou, elm, oak }, (max, max_id)) = (elm_and_oak(), invited("max"))
    ash = ana.send(Server.apartments.add(elm_street, max_id))
    expect lou.send(Server.copying.sources(oak)).map(it => it.id) == [elm]
    expect max.send(Server.copying.sources(ash)).is_empty()
    expect max.send(Server.copying.sources(oak)) fails e and e.kind is :not_found
    expect ana.send(Server.copying.sources(oak)) fails e and e.kind is :forbidden

    signed_in("admin").send(Server.apartments.reassign(elm, max_id))
    fir = ana.send(Server.apartments.add(elm_street, max_id))
    expect max.send(Server.copying.sources(ash)).map(it => it.id) == [fir, elm]
  })
}

// ## Through the page

const buzzer_at_oak = "Fix “broken buzzer”"
const menu = "Copy prices from…"

// Gives what the landlord is then told, oldest first, without the toasts' close buttons.
fn copy_from(tab: BrowserTab, address: Str) -> List<Text> {
  wait(20s)  // so that earlier toasts have gone
  tab.click(menu)
  tab.click(css("[role=menuitem] .address", text: address))
  tab.texts(css(".toast")).reversed().map(toast => toast.replace(" ×", ""))
}

test "a landlord copies prices, and the screen follows at once" with scenarios, test_tabs {
  play(() => {
    Pair { lou, elm, oak, .. } = elm_and_oak()
    tab = lou.open_tab("/apartments/{oak}")
    for label in [pets, kitchen] { tab.click(label) }
    expect tab.is_visible("First-year cost: at least $0")
    expect copy_from(tab, "12 Elm Street") == ["Copied 5 fixes from 12 Elm Street."]

    // The kitchen's new mark has unticked it.
    expect tab.is_checked(pets) and not tab.is_checked(kitchen)
    expect tab.is_visible("First-year cost: $300") and tab.is_enabled("Save this offer")
    expect tab.texts(css(".suggestions .bill")) == ["First year: $300", "First year: $3,980"]
    expect [1, 2, 4].map(wanted => cheapest_for(tab, wanted)) == [
      cheapest_text("$1,800", [pets], 1, "$300"),
      cheapest_text("$1,750", [pets, buzzer_at_oak], 2, "$980"),
      ["No offer of priced fixes wins 4 visitors. The most that one can win is 3."],
    ]

    // The rows are Ida, Cy, Ben and Di.
    expect tab.texts(css(".standing"))
      == ["Won back", "Needs a fix you won't do", "Meet needs", "Meet needs"]
    toggle_mark(tab, kitchen)
    expect tab.texts(css(".price")) == ["$9,000 once", "$25 a month", "$2,400 once", "$80 once"]
    expect saved_prices(lou, elm) == elms_prices
  })
}

test "a copy leaves what the landlord has entered, and a second brings nothing"
    with scenarios, test_tabs {
  play(() => {
    Pair { lou, oak, .. } = elm_and_oak()
    tab = lou.open_tab("/apartments/{oak}")
    enter_price(tab, pets, monthly: "40")
    enter_price(tab, kitchen, once: "5000")
    toggle_mark(tab, carpet)
    expect copy_from(tab, "12 Elm Street") == ["Copied 2 fixes from 12 Elm Street."]
    expect saved_prices(lou, oak) == [
      ("Dated kitchen", Price { once: 5000 }),
      ("No parking", Price { once: 0 }),
      ("No pets", Price { monthly: 40 }),
      ("Old carpet", wont_do),
      ("broken buzzer", Price { once: 80 }),
    ]
    expect cheapest_for(tab, 2) == cheapest_text("$1,750", [pets, buzzer_at_oak], 2, "$1,160")
    expect copy_from(tab, "12 Elm Street") == ["Nothing to copy from 12 Elm Street."]
  })
}

test "a typed fix that's raised after a copy needs another, and a checklist fix doesn't"
    with scenarios, test_tabs {
  play(() => {
    Pair { ana, lou, elm, oak } = elm_and_oak()
    _ = copied(lou, oak, elm)
    _ = ana.send(Server.viewings.log(oak, report("Eli", 1800, ["No parking"])))
    _ = ana.send(Server.viewings.log(oak, report("Flo", 1800, ["Damp"])))
    tab = lou.open_tab("/apartments/{oak}")
    expect cheapest_for(tab, 1) == cheapest_text("$1,800", ["Include parking"], 1, "$0")
    expect tab.is_visible("Unpriced, but could win more visitors: Fix “Damp”")
    expect copy_from(tab, "12 Elm Street") == ["Copied 1 fix from 12 Elm Street."]
    expect tab.texts(css(".price[aria-label$='“Damp”']")) == ["$500 once"]
  })
}

test "a copy leaves a price that its tab hasn't seen" with scenarios, test_tabs {
  play(() => {
    Pair { lou, oak, .. } = elm_and_oak()
    (tab, other) = (lou.open_tab("/apartments/{oak}"), lou.open_tab("/apartments/{oak}"))
    tab.click(menu)
    tab.set_network(:late_request(2s))
    tab.click("12 Elm Street Two bedrooms")
    enter_price(other, pets, monthly: "40")
    expect becomes_true(15s, () => tab.is_visible("Copied 4 fixes from 12 Elm Street."))
    expect saved_prices(lou, oak)[2] == ("No pets", Price { monthly: 40 })
  })
}

test "a copy whose reply is lost still says what it brought" with scenarios, test_tabs {
  play(() => {
    Pair { lou, oak, .. } = elm_and_oak()
    tab = lou.open_tab("/apartments/{oak}")
    tab.click(menu)
    tab.set_network(:lost_reply(1))
    tab.click("12 Elm Street Two bedrooms")
    expect becomes_true(15s, () => tab.is_visible("Copied 5 fixes from 12 Elm Street."))
  })
}

test "a copy outlasts changes to its source, and its deletion" with scenarios, test_tabs {
  play(() => {
    (Pair { lou, elm, oak, .. }, admin) = (elm_and_oak(), signed_in("admin"))
    tab = lou.open_tab("/apartments/{oak}")
    _ = copy_from(tab, "12 Elm Street")
    set_price(lou, elm, "No pets", Price { monthly: 30 })
    expect saved_prices(lou, oak) == all_five

    admin.send(delete_request(admin, elm))
    kill()
    start([])
    tab.reload()
    expect saved_prices(lou, oak) == all_five
    expect tab.is_visible("$25 a month") and not tab.is_visible(menu)
  })
}

test "a leased apartment is listed with the day of its lease" with scenarios, test_tabs {
  play(() => {
    pair = elm_and_oak()
    lease_elm(pair)
    tab = pair.lou.open_tab("/apartments/{pair.oak}")
    tab.click(menu)
    expect tab.texts(css("[role=menuitem] small")) == ["Leased on Mar 1, 2027"]
    tab.press("escape")
    expect copy_from(tab, "12 Elm Street") == ["Copied 5 fixes from 12 Elm Street."]
  })
}

test "a landlord is told why, if the apartment is leased as they copy" with scenarios, test_tabs {
  play(() => {
    Pair { ana, lou, elm, oak } = elm_and_oak()
    set_price(lou, oak, "No washer", wont_do)
    make_offer(lou, elm, 2000, ["Broken buzzer", "Damp"])
    tab = lou.open_tab("/apartments/{elm}")
    tab.click(menu)
    tab.set_network(:late_request(each(100ms, 5s)))
    tab.click("14 Oak Avenue")
    ana.send(close_request(elm, 1, :signed))
    expect becomes_true(
      15s,
      () => tab.has_text(css("body"), "This apartment has already been leased."),
    )
    wait(5s)
    expect saved_prices(lou, elm) == elms_prices
  })
}

test "a landlord is told of a mark that their offer kept from being copied"
    with scenarios, test_tabs {
  play(() => {
    Pair { lou, oak, .. } = elm_and_oak()
    make_offer(lou, oak, 1800, ["Dated kitchen"])
    tab = lou.open_tab("/apartments/{oak}")
    expect copy_from(tab, "12 Elm Street") == [
      "Copied 5 fixes from 12 Elm Street.",
      "“Won't do” wasn't copied for what's in the offer that's out: Update the kitchen",
    ]
    expect tab.is_checked(kitchen) and tab.is_visible("First-year cost: $9,000")
  })
}

test "only a landlord with another apartment is shown the menu" with scenarios, test_tabs {
  play(() => {
    (Pair { ana, lou, oak, .. }, (max, max_id)) = (elm_and_oak(), invited("max"))
    ash = ana.send(Server.apartments.add(elm_street, max_id))
    expect lou.open_tab("/apartments/{oak}").is_visible(menu)
    for (other, id) in [(max, ash), (ana, copy oak), (signed_in("admin"), copy oak)] {
      tab = other.open_tab("/apartments/{id}?tab=offer")
      expect tab.is_visible("Try an offer") and not tab.is_visible(menu)
    }
  })
}
