import calls { Seen }
import tasks
import test_tabs { BrowserTab, css }
import server/scenarios { kill, start, wait }
import ../share/matching { Terms }
import ./apartments
import ./main { play }
import ./offers
import ./scenes {
  Agency, after_pricing, after_viewings, close_request, delete_request, delete_viewing, elm_street,
  enter_price, lous_prices, make_offer, open_price, price_request, report, revision, saved_prices,
  set_price, toggle_mark, wont_do,
}
import ./users { invited, signed_in }
import ./viewings

test "prices outlast a restart, and belong to one apartment" with scenarios {
  play(() => {
    Agency { ana, lou, lou_id, id } = after_pricing()
    other_id = ana.send(Server.apartments.add(elm_street, lou_id))
    kill()
    start([])
    expect saved_prices(lou, id) == lous_prices and saved_prices(lou, other_id).is_empty()
  })
}

test "a free fix is priced, and one with both boxes cleared isn't" with scenarios {
  play(() => {
    Agency { lou, id, .. } = after_viewings()
    set_price(lou, id, "No pets", Price { once: 0 })
    expect saved_prices(lou, id) == [("No pets", Price { once: 0 })]
    set_price(lou, id, "No pets", Price {})
    expect saved_prices(lou, id).is_empty()
  })
}

test "a direct call can't set a cost that's out of range, or not whole" with scenarios {
  play(() => {
    Agency { lou, id, .. } = after_viewings()
    for price in [Price { once: 777777 }, Price { monthly: 777777 }] {
      for cost in ["-1", "12.50", "1000001", "1000000"] {
        var call = price_request(lou, id, "No pets", price)
        call.body = call.body.replace("777777", cost)
        expect lou.post_call(call).status() == if cost == "1000000" { 200 } else { 400 }
      }
    }
  })
}

test "only a fix that an offer could have can be priced" with scenarios {
  play(() => {
    Agency { lou, id, .. } = after_viewings()
    expect set_price(lou, id, "Too small", Price { once: 1 }) fails e
      and e.message == "“Too small” isn't something that an offer can fix."
    expect set_price(lou, id, "Mice", wont_do) fails e
      and e.message == "No viewing has the objection “Mice” now."
  })
}

test "an old tab can't overwrite a newer price or mark" with scenarios {
  newer = each(Price { once: 80 }, wont_do)
  play(() => {
    Agency { lou, id, .. } = after_viewings()
    stale = price_request(lou, id, "Broken buzzer", Price { once: 90 })
    set_price(lou, id, "Broken buzzer", newer)
    expect lou.send(stale) fails e and e.message == changed_elsewhere
    expect saved_prices(lou, id) == [("Broken buzzer", newer)]
  })
}

test "of two tabs that price a fix at once, one is refused" with scenarios {
  play(() => {
    Agency { lou, id, .. } = after_viewings()
    attempts = [80, 90].map(once => price_request(lou, id, "Broken buzzer", Price { once }))
    is_saved =
      simulate(only: [], () => tasks.map_index(2, i => lou.post_call(attempts[i]).status() == 200))
    expect is_saved[0] != is_saved[1]
    expect saved_prices(lou, id)
      == [("Broken buzzer", Price { once: if is_saved[0] { 80 } else { 90 } })]
  })
}

test "a price or a mark applies when its objection is raised again, in other capitals"
    with scenarios {
  price = each(Price { once: 80 }, wont_do)
  play(() => {
    Agency { ana, lou, id, .. } = after_viewings()
    set_price(lou, id, "Broken buzzer", price)
    delete_viewing(ana, id, 5)
    _ = ana.send(Server.viewings.log(id, report("Raj", 2000, ["broken buzzer"])))
    expect saved_prices(lou, id) == [("broken buzzer", price)]
    offering = Server.offers.save(id, Seen.of(0), Terms { rent: 2000, fixes: ["broken buzzer"] })
    expect lou.post_call(offering).status() == if price.wont_do { 400 } else { 200 }
  })
}

test "a fix can't be marked while it's on offer, or offered while it's marked" with scenarios {
  way_out = each("withdraws", "admin withdraws", "saves another")
  play(() => {
    Agency { lou, id, .. } = after_pricing()
    make_offer(lou, id, 1850, ["No pets"])
    expect set_price(lou, id, "No pets", wont_do) fails e and e.message.contains("offer that's out")
    match way_out {
      "withdraws" => lou.send(Server.offers.withdraw(id, Seen.of(1)))
      "admin withdraws" => signed_in("admin").send(Server.offers.withdraw(id, Seen.of(1)))
      else => make_offer(lou, id, 1850, ["Old carpet"])
    }

    set_price(lou, id, "No pets", wont_do)
    expect make_offer(lou, id, 1850, ["Old carpet", "No pets"]) fails e
      and e.message.contains("“No pets” as something you won't do")
    set_price(lou, id, "No pets", Price {})
    make_offer(lou, id, 1850, ["No pets"])
  })
}

test "of a mark and an offer of that fix that are sent at once, one is refused" with scenarios {
  play(() => {
    Agency { lou, id, .. } = after_viewings()
    marking = price_request(lou, id, "No pets", wont_do)
    offering = Server.offers.save(id, Seen.of(0), Terms { rent: 1850, fixes: ["No pets"] })
    statuses = simulate(only: [], () => tasks.map_index(2, i => {
      if i == 0 { lou.post_call(marking).status() } else { lou.post_call(offering).status() }
    }))

    expect statuses.sorted() == [200, 400]
    expect saved_prices(lou, id).size + revision(lou, id) == 1
  })
}

test "a change of price stops no callback, and a lease stops a change of price" with scenarios {
  play(() => {
    Agency { ana, lou, id, .. } = after_pricing()
    make_offer(lou, id, 1850, ["No pets"])
    set_price(lou, id, "No pets", Price { monthly: 30 })
    ana.send(close_request(id, 3, :declined, revision: 1))
    ana.send(close_request(id, 1, :signed, revision: 1))

    // The lease is named, whatever else is wrong.
    for fix in ["No pets", "Old carpet", "Broken buzzer", "Too small", "Mice"] {
      for price in [Price { once: 1 }, wont_do] {
        expect lou.send(Server.prices.set(id, fix, Edit.of(Price {}, price))) fails e
          and e.message == "This apartment has already been leased."
      }
    }
  })
}

test "a change of price stops no withdrawal or deletion" with scenarios {
  play(() => {
    (Agency { lou, id, .. }, admin) = (after_pricing(), signed_in("admin"))
    make_offer(lou, id, 1850, ["No pets"])
    withdrawing = Server.offers.withdraw(id, Seen.of(revision(admin, id)))
    set_price(lou, id, "No pets", Price { monthly: 30 })
    admin.send(withdrawing)

    deleting = delete_request(admin, id)
    set_price(lou, id, "No pets", wont_do)
    admin.send(deleting)
  })
}

test "nobody but the landlord reads or sets their prices" with scenarios {
  play(() => {
    (Agency { ana, lou, id, .. }, (max, _)) = (after_pricing(), invited("max"))
    setting = price_request(lou, id, "No pets", Price { monthly: 30 })
    for agent in [copy ana, signed_in("admin")] {
      expect agent.send(Server.prices.list(id)) fails e and e.kind is :forbidden
      expect agent.send(setting) fails e and e.kind is :forbidden
    }

    expect max.send(Server.prices.list(id)) fails e and e.kind is :not_found
    expect max.send(setting) fails e and e.kind is :not_found
    expect saved_prices(lou, id) == lous_prices
  })
}

test "prices and marks are erased for good when the apartment moves" with scenarios {
  play(() => {
    Agency { ana, lou, lou_id, id } = after_pricing()
    ((max, max_id), admin) = (invited("max"), signed_in("admin"))
    other_id = ana.send(Server.apartments.add(elm_street, lou_id))
    set_price(lou, other_id, "No pets", wont_do)
    admin.send(Server.apartments.reassign(id, lou_id))  // Choosing the same landlord isn't a move.
    expect saved_prices(lou, id) == lous_prices

    // This mark's objection is out of the log during the move.
    set_price(lou, id, "Broken buzzer", wont_do)
    delete_viewing(ana, id, 5)
    admin.send(Server.apartments.reassign(id, max_id))
    _ = ana.send(Server.viewings.log(id, report("Raj", 2000, ["Broken buzzer"])))
    expect saved_prices(max, id).is_empty()
    admin.send(Server.apartments.reassign(id, lou_id))
    expect saved_prices(lou, id).is_empty()
      and saved_prices(lou, other_id) == [("No pets", wont_do)]
  })
}

// ## Through the page

// Someone else's `change` reaches the server before the click does.
fn click_after(
  tab: BrowserTab,
  label: Str,
  has_page_heard: Bool,
  change: fn() fails calls.CallError,
) {
  if has_page_heard {
    change()
    wait(15s)
    if tab.is_enabled(label) { tab.click(label) }
  } else {
    tab.set_network(:late_request(1s))
    tab.click(label)
    change()
    wait(15s)
  }
}

test "a landlord prices a fix, and clears its price" with scenarios, test_tabs {
  play(() => {
    Agency { lou, id, .. } = after_pricing()
    tab = lou.open_tab("/apartments/{id}")
    expect tab.texts(css(".price")) == ["$25 a month", "$9,000 once", "$2,400 once", "Set a price"]
    enter_price(tab, "Allow pets", once: "1,000,000", monthly: "30")
    enter_price(tab, "Replace the carpet")
    enter_price(tab, "Fix “Broken buzzer”", once: "0")
    expect tab.texts(css(".price"))
      == ["$1,000,000 once, and $30 a month", "$9,000 once", "Set a price", "$0 once"]
    expect saved_prices(lou, id).map(it => it.0) == ["Broken buzzer", "Dated kitchen", "No pets"]
  })
}

test "a cost that's out of range, or not whole, is refused at its box" with scenarios, test_tabs {
  play(() => {
    Agency { lou, id, .. } = after_pricing()
    tab = lou.open_tab("/apartments/{id}")
    for box in ["One-off cost", "Monthly cost"] {
      for cost in ["-1", "12.50", "1,000,001", "1000001"] {
        open_price(tab, "Allow pets")
        tab.type(box, cost)
        tab.click("Save")
        range = if cost == "12.50" { "" } else { " of dollars, from 0 to 1,000,000" }
        expect tab.texts(css(".field-error")) == ["Enter a whole number{range}."]
        tab.click("Cancel")
      }
    }

    expect saved_prices(lou, id) == lous_prices
  })
}

test "a landlord is stopped if a price changes while they're typing" with scenarios, test_tabs {
  has_page_heard = each(true, false)
  play(() => {
    Agency { lou, id, .. } = after_viewings()
    tab = lou.open_tab("/apartments/{id}")
    open_price(tab, "Fix “Broken buzzer”")
    tab.type("One-off cost", "90")
    click_after(tab, "Save", has_page_heard, () => {
      set_price(lou, id, "Broken buzzer", Price { once: 80 })
    })

    expect tab.has_text(css("dialog"), "changed") and tab.has_text(css("dialog"), "80")
    expect saved_prices(lou, id) == [("Broken buzzer", Price { once: 80 })]
  })
}

test "a marked fix can't be ticked until the mark is undone" with scenarios, test_tabs {
  play(() => {
    Agency { lou, id, .. } = after_pricing()
    make_offer(lou, id, 1850, ["No pets"])
    tab = lou.open_tab("/apartments/{id}")
    toggle_mark(tab, "Allow pets")
    expect tab.has_text(css("dialog"), "This fix is in the offer that's out.")
    for label in ["Cancel", "Withdraw", "Withdraw it", "Allow pets"] { tab.click(label) }

    toggle_mark(tab, "Allow pets")
    expect tab.is_disabled("Allow pets") and not tab.is_checked("Allow pets")
    expect tab.texts(css(".price"))[0] == "Won't do" and tab.texts(css(".fix .badge")) == ["Wins 2"]

    toggle_mark(tab, "Allow pets")
    expect tab.is_enabled("Allow pets") and tab.texts(css(".price"))[0] == "$25 a month"
  })
}

test "a tab can't save a fix that was marked after it was ticked" with scenarios, test_tabs {
  has_page_heard = each(true, false)
  play(() => {
    Agency { lou, id, .. } = after_pricing()
    tab = lou.open_tab("/apartments/{id}")
    tab.type("Rent", "1850")
    tab.click("Allow pets")
    click_after(
      tab,
      "Save this offer",
      has_page_heard,
      () => set_price(lou, id, "No pets", wont_do),
    )
    if not has_page_heard {
      expect tab.has_text(css("body"), "You've marked “No pets” as something you won't do.")
    }

    expect tab.is_visible("You won't do this. Untick it to save an offer.")
    expect tab.is_disabled("Save this offer") and revision(lou, id) == 0
    expect tab.texts(css(".count strong")) == ["1"]
    tab.click("Allow pets")
    expect tab.is_disabled("Allow pets") and tab.is_enabled("Save this offer")
  })
}

test "a mark changes the landlord's chart and suggestions, and not an agent's"
    with scenarios, test_tabs {
  play(() => {
    Agency { ana, lou, id, .. } = after_pricing()
    set_price(lou, id, "No pets", wont_do)
    tab = lou.open_tab("/apartments/{id}")
    (meet, marked) = ("Meet needs", "Needs a fix you won't do")

    // The rows are Omar, Jo, Priya, Kit, Tom, Wen and Eve.
    expect tab.texts(css(".standing")) == ["Can't be won", meet, marked, meet, marked, meet, meet]
    tab.click(css(".suggestions button:last-child"))
    expect tab.is_visible("4 of 7 visitors would have no objection left")
    expect not tab.is_checked("Allow pets")

    agents = ana.open_tab("/apartments/{id}?tab=offer")
    expect agents.texts(css(".standing")) == ["Can't be won", meet, meet, meet, meet, meet, meet]
    agents.click("Allow pets")
    expect agents.is_visible("1 of 7 visitors would have no objection left")
    expect agents.count(css(".price")) == 0 and not agents.screen().contains("on't do")
    expect not agents.received_text().contains("wont_do")
  })
}

test "a landlord is shown the first-year cost of the offer that they're trying"
    with scenarios, test_tabs {
  play(() => {
    Agency { lou, id, .. } = after_pricing()
    tab = lou.open_tab("/apartments/{id}")
    expect tab.texts(css(".cost"))
      == ["First-year cost: $0", "This offer keeps the full asking rent."]

    tab.type("Rent", "1850")
    for label in ["Allow pets", "Replace the carpet"] { tab.click(label) }
    split = "$1,800 in rent and $2,700 in fixes, as much as 68 days of standing empty."
    expect tab.is_visible("3 of 7 visitors would have no objection left")
    expect tab.texts(css(".cost")) == ["First-year cost: $4,500", split]

    tab.click("Fix “Broken buzzer”")
    expect tab.texts(css(".cost"))
      == ["First-year cost: at least $4,500", split, "Unpriced: Fix “Broken buzzer”"]
    enter_price(tab, "Fix “Broken buzzer”", once: "0")
    expect tab.texts(css(".cost")) == ["First-year cost: $4,500", split]
  })
}

test "each suggestion names its fixes, and shows only the landlord its cost"
    with scenarios, test_tabs {
  play(() => {
    Agency { ana, lou, id, .. } = after_pricing()
    (tab, agents) = (lou.open_tab("/apartments/{id}"), ana.open_tab("/apartments/{id}?tab=offer"))
    all_four = "Fix “Broken buzzer” · Update the kitchen · Allow pets · Replace the carpet"
    expect tab.texts(css(".suggestions small, .suggestions div")) == [
      "Highest rent", "Update the kitchen", "First year: $9,000",
      "Least work", "First year: $1,800",
      "Most visitors", all_four, "First year: at least $15,300", "Unpriced: Fix “Broken buzzer”",
    ]
    expect agents.texts(css(".suggestions div")) == ["Update the kitchen", all_four]
  })
}
