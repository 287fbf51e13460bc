import calls { Seen }
import test_tabs { BrowserTab, css }
import server/scenarios { becomes_true, wait }
import ../share/reports { Report }
import ./apartments { Listing }
import ./main { play }
import ./offers
import ./outcomes
import ./people
import ./scenes {
  Agency, after_offer, after_two_viewings, after_viewings, agency, close_request, correction,
  elm_street, make_offer, report, to_call,
}
import ./users { invited, signed_in }
import ./viewings

test "the list has just those whom the saved offer leaves with no objection" with scenarios {
  play(() => {
    Agency { ana, lou, id, .. } = after_viewings()
    expect to_call(ana, id).is_empty()
    make_offer(lou, id, 1901, ["No pets", "Old carpet"])
    expect to_call(ana, id) == ["Priya"]
    make_offer(lou, id, 1900, ["No pets", "Old carpet"])
    expect to_call(ana, id) == ["Priya", "Tom"]
    make_offer(lou, id, 1700, ["Old carpet"])
    expect to_call(ana, id) == ["Wen"]
    lou.send(Server.offers.withdraw(id, Seen.of(3)))
    expect ana.send(Server.callbacks.all_waiting()).is_empty()
  })
}

test "the list follows viewings that are logged or corrected after the offer" with scenarios {
  play(() => {
    Agency { ana, id, .. } = after_offer()
    _ = ana.send(Server.viewings.log(id, report("Kit", 1850, ["Old carpet"])))
    _ = ana.send(
      Server.viewings.correct(id, 3, correction(report("Wen", 1850, []), report("Wen", 1849, [])))
    )
    expect to_call(ana, id) == ["Priya", "Tom", "Kit"]
  })
}

test "no spelling of what can't be fixed gets a visitor listed" with scenarios {
  play(() => {
    Agency { ana, lou, id, .. } = agency()
    expect make_offer(lou, id, 1800, ["too small"]) fails e and e.message.contains("Untick it")
    _ = ana.send(Server.viewings.log(id, report("Kit", 1900, ["too small"])))
    expect make_offer(lou, id, 1800, ["too small"]) fails e and e.message.contains("Untick it")
    expect to_call(ana, id).is_empty()
  })
}

test "a landlord isn't given a callback list" with scenarios {
  play(() => {
    Agency { ana, lou, id, .. } = after_offer()
    expect lou.send(Server.callbacks.for_apartment(id)) fails e and e.kind is :forbidden
    expect lou.send(Server.callbacks.all_waiting()) fails e and e.kind is :forbidden
    expect lou.send(Server.callbacks.count()) == 0 and ana.send(Server.callbacks.count()) == 3
  })
}

// ## Through the page

test "an agent works down the list to a lease, and then takes it back" with scenarios, test_tabs {
  play(() => {
    Agency { ana, id, .. } = after_offer()
    tab = ana.open_tab("/callbacks")
    expect tab.is_visible("$1,850 a month · Allow pets · Replace the carpet")
    expect tab.texts(css(".waiting strong")) == ["Priya", "Tom", "Wen"]
    expect tab.texts(css(".needs span")) == [
      "Would pay $2,000", "Objected to: No pets",
      "Would pay $1,900", "Objected to: No pets, Old carpet",
      "Would pay $1,850", "Had no objections",
    ]
    expect tab.count(css(".waiting a[href^='tel:555']")) == 3

    tab.click("Final no from Priya")
    tab.click("Record the no")
    expect tab.texts(css(".waiting strong")) == ["Tom", "Wen"]
      and tab.texts(css("nav .badge")) == ["2"]
    tab.click("Signed by Tom")
    tab.click("Record the lease")
    expect tab.is_visible("Leased to Tom.") and tab.has_text(css(".empty"), "nobody to call")

    tab.visit("/apartments/{id}?tab=callbacks")
    expect tab.is_visible("Leased to visitor 2 on Mar 1, 2027")
      and not tab.is_visible("Log a viewing")
    expect tab.texts(css(".closed p:first-child")) == ["Priya Final no", "Tom Signed"]
    expect tab.count(css(".answered", text: "$1,850 a month · Allow pets · Replace the carpet"))
      == 2
    tab.click("Reopen Tom")
    tab.click("Reopen it")
    expect tab.texts(css(".waiting strong")) == ["Tom", "Wen"]
  })
}

test "other agents see that a call wasn't answered, until the offer changes"
    with scenarios, test_tabs {
  play(() => {
    Agency { ana, lou, id, .. } = after_offer()
    ana.open_tab("/callbacks").click("No answer from Tom")
    wait(2m)
    tab = invited("bo", :agent).0.open_tab("/callbacks")
    expect tab.texts(css("li:has(.attempt) strong, .attempt"))
      == ["Tom", "ana tried 2 minutes ago, with no answer"]
    make_offer(lou, id, 1800, ["No pets", "Old carpet"])
    expect becomes_true(15s, () => tab.count(css(".attempt")) == 0)
  })
}

test "each apartment has its own list, and the oldest offer comes first" with scenarios, test_tabs {
  play(() => {
    Agency { ana, lou, lou_id, id } = after_offer()
    oak = ana.send(Server.apartments.add(Listing { ..elm_street, address: "3 Oak Lane" }, lou_id))
    _ = ana.send(Server.viewings.log(oak, report("Kit", 2000, [])))
    for rent in [2000, 1950] { make_offer(lou, oak, rent, []) }
    wait(1m)
    make_offer(lou, id, 2000, ["No pets"])

    tab = ana.open_tab("/callbacks")
    expect tab.texts(css("article h2, .waiting strong"))
      == ["3 Oak Lane", "Kit", "12 Elm Street", "Priya"]
    expect tab.attribute("12 Elm Street", "href") == "/apartments/{id}?tab=callbacks"
    tab.click("Signed by Kit")
    tab.click("Record the lease")
    expect tab.texts(css("article h2, .waiting strong")) == ["12 Elm Street", "Priya"]
  })
}

test "each visitor is shown with their own details" with scenarios, test_tabs {
  play(() => {
    Agency { ana, lou, id, .. } = agency()
    kit = Report { ..report("Kit", 1900, []), note: "Call after six." }
    ros = Report { ..report("Ros", 1950, [], day: "2027-02-28"), reach: "ros@example.com" }
    _ = ana.send(Server.viewings.log(id, kit))
    _ = invited("bo", :agent).0.send(Server.viewings.log(id, ros))
    make_offer(lou, id, 1900, [])

    tab = ana.open_tab("/callbacks")
    expect tab.texts(css(".offer-line strong")) == ["$1,900 a month · No fixes"]
    expect tab.texts(css(".briefing strong, .briefing a, .briefing .note, .briefing small")) == [
      "Kit", "555-0100", "Call after six.", "Viewed Feb 26, 2027 with ana",
      "Ros", "ros@example.com", "Viewed Feb 28, 2027 with bo",
    ]
    expect tab.attribute("ros@example.com", "href") == "mailto:ros@example.com"

    tab.visit("/apartments/{id}")
    expect tab.texts(css("tbody a, tbody small"))
      == ["Ros", "ros@example.com", "with bo", "Kit", "555-0100", "with ana"]
  })
}

test "a closed callback shows the offer that it answered, and not today's"
    with scenarios, test_tabs {
  play(() => {
    Agency { ana, lou, id, .. } = after_offer()
    ana.send(close_request(id, 1, :declined))
    wait(24h)
    make_offer(lou, id, 1800, [])
    invited("bo", :agent).0.send(close_request(id, 3, :signed, revision: 2))

    tab = ana.open_tab("/apartments/{id}?tab=callbacks")
    expect tab.texts(css(".closed .briefing > *")) == [
      "Priya Final no",
      "$1,850 a month · Allow pets · Replace the carpet",
      "Recorded Mar 1, 2027 by ana",
      "Wen Signed",
      "$1,800 a month · No fixes",
      "Recorded Mar 2, 2027 by bo",
    ]
    expect tab.texts(css(".alert strong, .alert p"))
      == ["Leased to visitor 3 on Mar 2, 2027", "$1,800 a month · No fixes"]
  })
}

// ## A disabled landlord's offer

fn warns(tab: BrowserTab, within: Str = "main") -> Bool {
  tab.texts(css("{within} .alert.warning :is(strong, p)")) == [
    "The landlord's account is disabled",
    "Their offer is still out, and can be signed. An admin can withdraw it.",
  ]
}

test "agents are warned of a disabled landlord's offer, until the account is enabled"
    with scenarios, test_tabs {
  play(() => {
    (Agency { ana, lou, lou_id, id }, admin) = (after_two_viewings(), signed_in("admin"))
    make_offer(lou, id, 1850, [])
    admin.send(Server.people.set_disabled(lou_id, true))
    expect to_call(ana, id) == ["Priya", "Tom"]
    (one, all) = (ana.open_tab("/apartments/{id}"), ana.open_tab("/callbacks"))
    expect warns(one) and warns(all)

    admin.send(Server.people.set_disabled(lou_id, false))
    expect becomes_true(15s, () => not warns(one) and not warns(all))
  })
}

// What can follow once Lou has made an offer and been disabled.
table Sequel           | is_warned_of: Bool {
  nothing              | true
  everyone_says_no     | true
  lease_is_reopened    | true
  enabled              | false
  withdrawn            | false
  signed               | false
  next_landlord_offers | false
}

test "each screen warns just while a disabled landlord's offer is out on a vacant apartment"
    with scenarios, test_tabs {
  set_time_limit(2m)
  sequel = Sequel.all[each(0..Sequel.all.size)]
  play(() => {
    Agency { ana, lou, lou_id, id } = after_two_viewings()
    ((max, max_id), admin) = (invited("max"), signed_in("admin"))
    make_offer(lou, id, 1850, [])
    oak = ana.send(Server.apartments.add(Listing { ..elm_street, address: "3 Oak Lane" }, max_id))
    _ = ana.send(Server.viewings.log(oak, report("Kit", 2000, [])))
    make_offer(max, oak, 2000, [])
    parts = ["viewings", "callbacks", "offer"].map(it => ana.open_tab("/apartments/{id}?tab={it}"))
    (all, other) = (ana.open_tab("/callbacks"), ana.open_tab("/apartments/{oak}"))

    ana.send(Server.people.set_disabled(lou_id, true))
    match sequel {
      :nothing => {}
      :everyone_says_no => {
        for number in [1, 2] { ana.send(close_request(id, number, :declined)) }
      }
      :lease_is_reopened => {
        ana.send(close_request(id, 1, :signed))
        lease = ana.send(Server.callbacks.for_apartment(id)).closed[0]
        ana.send(Server.outcomes.reopen(id, Seen.of(lease)))
      }
      :enabled => ana.send(Server.people.set_disabled(lou_id, false))
      :withdrawn => admin.send(Server.offers.withdraw(id, Seen.of(1)))
      :signed => ana.send(close_request(id, 1, :signed))
      :next_landlord_offers => {
        admin.send(Server.offers.withdraw(id, Seen.of(1)))
        admin.send(Server.apartments.reassign(id, max_id))
        make_offer(max, id, 1850, [])
      }
    }

    wait(15s)
    for part in parts { expect warns(part) == sequel.is_warned_of }
    expect warns(all, within: "article:has([href*='{id}'])")
      == (sequel.is_warned_of and not to_call(ana, id).is_empty())
    expect not warns(other) and not warns(all, within: "article:has([href*='{oak}'])")
  })
}
