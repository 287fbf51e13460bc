import calls { Edit }
import test_tabs { BrowserTab, css }
import server/scenarios { TestClient, becomes_true, move_clock, wait }
import ../share/objections { Objection }
import ./apartments { Listing }
import ./callbacks
import ./main { play }
import ./overviews
import ./scenes {
  Agency, after_offer, after_two_viewings, after_viewings, agency, close_request, correction,
  delete_request, elm_street, make_offer, report, revision, to_call,
}
import ./users { invited, signed_in }
import ./viewings

test "only an apartment's landlord saves its offer, and other agents can't withdraw it"
    with scenarios {
  play(() => {
    Agency { ana, lou, id, .. } = agency()
    (max, _) = invited("max")
    make_offer(lou, id, 1850, [])
    saving = Server.offers.save(id, Seen.of(1), Terms { rent: 1800, fixes: [] })
    for agent in [copy ana, signed_in("admin")] {
      expect agent.send(saving) fails e and e.message == "Only the landlord can change the offer."
    }

    withdrawing = Server.offers.withdraw(id, Seen.of(1))
    expect ana.send(withdrawing) fails e
      and e.message == "Only the landlord or an admin can withdraw the offer."
    for call in [saving, withdrawing] { expect max.send(call) fails e and e.kind is :not_found }

    lou.send(Server.offers.withdraw(id, Seen.of(1)))
    expect ana.send(Server.overviews.one(id)).offer.terms is none
  })
}

test "saving the same terms again isn't a change" with scenarios {
  play(() => {
    Agency { lou, id, .. } = agency()
    make_offer(lou, id, 1900, ["No pets", "Old carpet"])
    make_offer(lou, id, 1900, ["Old carpet", "No pets"])
    expect revision(lou, id) == 1
  })
}

test "an old tab can't replace or withdraw a newer offer" with scenarios {
  play(() => {
    Agency { lou, id, .. } = agency()
    make_offer(lou, id, 1900, [])
    expect lou.send(Server.offers.save(id, Seen.of(0), Terms { rent: 1800, fixes: [] })) fails e
      and e.message == changed_elsewhere
    expect lou.send(Server.offers.withdraw(id, Seen.of(0))) fails e
      and e.message == changed_elsewhere
    expect signed_in("admin").send(Server.offers.withdraw(id, Seen.of(0))) fails e
      and e.message == changed_since_seen
  })
}

test "an offer can't promise what can't be fixed" with scenarios {
  play(() => {
    Agency { lou, id, .. } = agency()
    expect make_offer(lou, id, 1900, ["No pets", "Too small"]) fails e
      and e.message.contains("Too small")
  })
}

test "a landlord can't make their apartment too large to delete" with scenarios {
  set_time_limit(2m)
  play(() => {
    (Agency { lou, id, .. }, admin) = (after_viewings(), signed_in("admin"))

    // These just fit in one request.
    fixes = List.filled_by(31_743, i => Objection(i.zero_pad(60)))
    _ = lou.post_call(Server.offers.save(id, Seen.of(0), Terms { rent: 1900, fixes }))
    admin.send(delete_request(admin, id))
  })
}

test "an offer stays within the asking rent, whichever of them moves" with scenarios {
  play(() => {
    Agency { ana, lou, id, .. } = agency()
    expect make_offer(lou, id, 2001, []) fails e and e.message.contains("asking rent of $2,000")
    make_offer(lou, id, 2000, [])
    cheaper = Edit.of(elm_street, Listing { ..elm_street, asking_rent: 1999 })
    expect ana.send(Server.apartments.update(id, cheaper)) fails e and e.field == "asking_rent"
  })
}

fn asking_rent_request(id: Str, asking_rent: Int) -> calls.ExportCall<Listing> {
  Server.apartments.update(id, Edit.of(elm_street, Listing { ..elm_street, asking_rent }))
}

test "an asking rent below the lease is refused in words that name the lease" with scenarios {
  play(() => {
    Agency { ana, lou, id, .. } = after_two_viewings()
    make_offer(lou, id, 1850, [])
    expect ana.send(asking_rent_request(id, 1849)) fails e
      and e.message == "That's below the landlord's offer of $1,850. Ask them to lower it first."

    ana.send(close_request(id, 1, :signed))
    expect ana.send(asking_rent_request(id, 1849)) fails e
      and e.message == "This apartment is leased at $1,850. Its asking rent can't go below that."
      and e.field == "asking_rent"
    expect ana.send(asking_rent_request(id, 1850)).asking_rent == 1850
  })
}

// Any other reason would send someone off to mend it, only to be refused again.
test "whatever a lease rules out is refused for the lease, even if more is wrong with it"
    with scenarios {
  play(() => {
    (Agency { ana, lou, id, .. }, admin) = (after_two_viewings(), signed_in("admin"))
    make_offer(lou, id, 1850, [])
    ana.send(close_request(id, 1, :signed))

    var replies = [1, 1849].map(rent => ana.post_call(asking_rent_request(id, rent)))
    for visitor in [report("Tom", 1900, []), report("Kit", 1900, [], day: "2099-01-01")] {
      replies.push(ana.post_call(Server.viewings.log(id, visitor)))
    }

    for seen in [Seen.of(1), Seen.of(0)] {
      for user in [copy lou, copy admin] {
        replies.push(user.post_call(Server.offers.withdraw(id, seen)))
      }

      for rent in [1800, 2001] {
        for fix in ["No pets", "Too small", "Mice"] {
          terms = Terms { rent, fixes: [fix] }
          replies.push(lou.post_call(Server.offers.save(id, seen, terms)))
        }
      }
    }

    reasons = replies.map(reply => reply.text_at("message"))
    expect reasons.filter(reason => not reason.contains("leased")) == []
  })
}

test "the agency takes an apartment back from the wrong account, with its log" with scenarios {
  play(() => {
    Agency { ana, lou, lou_id, id } = after_two_viewings()
    ((max, max_id), admin) = (invited("max"), signed_in("admin"))
    admin.send(Server.apartments.reassign(id, max_id))
    make_offer(max, id, 1850, [])
    ana.send(close_request(id, 2, :declined))

    admin.send(Server.offers.withdraw(id, Seen.of(1)))
    expect to_call(ana, id).is_empty() and ana.send(Server.callbacks.count()) == 0
    expect ana.send(close_request(id, 1, :signed)) fails e and e.message.contains("no offer out")

    admin.send(Server.apartments.reassign(id, lou_id))
    expect max.send(Server.overviews.one(id)) fails e and e.kind is :not_found
    shown = lou.send(Server.overviews.one(id))
    expect shown.visitors.map(it => it.said_no) == [false, true] and shown.offer.terms is none
    closed = ana.send(Server.callbacks.for_apartment(id)).closed
    expect closed.map(it => (it.name, it.outcome, it.terms.rent)) == [("Tom", :declined, 1850)]
  })
}

// ## Through the page

// The numbers of the visitors who are won back. The count, the windows and the chart have to agree.
fn won_back(tab: BrowserTab) -> List<Text> {
  numbers = tab.texts(css(".window.lit"))
  expect tab.texts(css(".count strong")) == ["{numbers.size}"]
  expect tab.texts(css(".won strong")).sorted() == numbers.map(number => "Visitor {number}")
  numbers
}

test "a landlord tries out an offer, and saving it gives the agent those visitors"
    with scenarios, test_tabs {
  play(() => {
    Agency { ana, lou, id, .. } = after_viewings()
    tab = lou.open_tab("/apartments/{id}")
    expect tab.is_visible("0 of 5 visitors would have no objection left")
    expect tab.texts(css(".fix-name, .fix small, .fix .badge")) == [
      "Allow pets",
      "Raised by 3",
      "Wins 1",
      "Replace the carpet",
      "Raised by 2",
      "Fix “Broken buzzer”",
      "Raised by 1",
    ]

    tab.click("Allow pets")
    tab.click("Replace the carpet")
    tab.type("Rent", "1901")
    expect won_back(tab) == ["1"]
    for rent in ["1895", "1900"] { tab.type("Slide the rent", rent) }
    expect won_back(tab) == ["1", "2"] and tab.value("Rent") == "1900"
    expect tab.is_visible("$1,200 in rent and $0 in fixes, as much as 18 days of standing empty.")
    expect to_call(ana, id).is_empty()

    tab.click("Save this offer")
    expect tab.is_visible("Offer saved. Your agent has 2 visitors to call.")
    expect to_call(ana, id) == ["Priya", "Tom"] and tab.is_disabled("Save this offer")
    expect not tab.received_text().contains("Priya")
  })
}

test "the chart shows each limit against the rent, and what's left in the way"
    with scenarios, test_tabs {
  play(() => {
    Agency { lou, id, .. } = after_offer()
    tab = lou.open_tab("/apartments/{id}")
    expect tab.texts(css(".limit")) == ["$2,100", "$2,000", "$1,900", "$1,850", "$1,700"]
    expect tab.texts(css(".visitor .warning, .visitor .danger"))
      == ["Too small", "$150 too high", "Broken buzzer"]
    expect tab.texts(css(".standing"))
      == ["Can't be won", "Won back", "Won back", "Won back", "Meet needs"]

    expect tab.texts(css(".is-within")) == ["$2,100", "$2,000", "$1,900", "$1,850"]

    // The scale runs from $1,625 to $2,125.
    for i, percent in [95, 75, 55, 45, 15] {
      row = ".visitor:nth-child({i + 1})"
      expect (tab.attribute(css("{row} .reach"), "style") else "").contains("{percent}%")
      expect (tab.attribute(css("{row} .rent-line"), "style") else "").contains("45%")
    }
  })
}

test "a landlord starts from a suggestion, or from one visitor's needs" with scenarios, test_tabs {
  play(() => {
    Agency { lou, id, .. } = after_viewings()
    tab = lou.open_tab("/apartments/{id}")
    expect tab.texts(css(".suggestions strong, .suggestions span")) == [
      "$2,000, 1 fix", "Wins back 1", "$1,850, no fixes", "Wins back 1", "$1,700, 3 fixes",
      "Wins back 4",
    ]
    tab.click(css(".suggestions button:last-child"))
    expect won_back(tab) == ["1", "2", "3", "5"]
    expect tab.texts(css(".suggestions [aria-pressed=true] small")) == ["Most visitors"]
    expect tab.attribute("Slide the rent", "min") == "1600"
    tab.click("Start over")
    tab.click("Meet needs of visitor 5")
    expect won_back(tab) == ["3", "5"] and not tab.is_checked("Allow pets")

    for mistake in ["2001", "", "18oo", "0"] {
      tab.type("Rent", mistake)
      expect tab.is_disabled("Save this offer")
      expect tab.is_visible("Enter a whole number of dollars, up to $2,000.")
    }
  })
}

test "a landlord's count drops at a final no, and they can withdraw" with scenarios, test_tabs {
  play(() => {
    Agency { ana, lou, id, .. } = after_offer()
    tab = lou.open_tab("/apartments/{id}")
    ana.send(close_request(id, 1, :declined))
    expect becomes_true(15s, () => tab.is_visible("2 of 4 visitors would have no objection left"))
    expect won_back(tab) == ["2", "3"]
    tab.click("Withdraw")
    tab.click("Withdraw it")
    expect to_call(ana, id).is_empty() and tab.value("Rent") == "2000"
  })
}

test "every figure on the workbench leaves out a final no" with scenarios, test_tabs {
  play(() => {
    Agency { ana, lou, id, .. } = after_offer()
    ana.send(close_request(id, 1, :declined))
    tab = lou.open_tab("/apartments/{id}")
    expect tab.is_visible("The count leaves out 1 who gave a final no.")
    expect tab.texts(css(".fix small")) == ["Raised by 2", "Raised by 2", "Raised by 1"]
    expect tab.texts(css(".suggestions strong, .suggestions span")) == [
      "$1,900, 2 fixes", "Wins back 1", "$1,850, no fixes", "Wins back 1", "$1,700, 3 fixes",
      "Wins back 3",
    ]
    expect tab.texts(css(".standing"))
      == ["Can't be won", "Final no", "Won back", "Won back", "Meet needs"]

    tab.type("Rent", "1800")
    tab.click("Save this offer")
    expect tab.is_visible("Offer saved. Your agent has 2 visitors to call.")
    expect to_call(ana, id) == ["Tom", "Wen"]
  })
}

test "a landlord can take back a fix that nobody raises any more" with scenarios, test_tabs {
  play(() => {
    Agency { lou, id, .. } = after_viewings()
    make_offer(lou, id, 2000, ["No washer"])
    tab = lou.open_tab("/apartments/{id}")
    tab.click("Install a washer")
    tab.click("Save this offer")
    expect tab.texts(css(".saved-offer p")) == ["$2,000 a month · No fixes"]
    expect tab.is_visible("This offer keeps the full asking rent.")
  })
}

test "two visitors with the same objection are listed together, even after it's respelled"
    with scenarios, test_tabs {
  play(() => {
    Agency { ana, lou, id, .. } = agency()
    (typed, corrected) = (report("Kit", 2000, ["damp"]), report("Kit", 2000, ["Damp"]))
    _ = ana.send(Server.viewings.log(id, typed))
    tab = lou.open_tab("/apartments/{id}")
    tab.click("Fix “damp”")
    _ = ana.send(Server.viewings.correct(id, 1, correction(typed, corrected)))
    wait(15s)
    tab.click("Save this offer")
    _ = ana.send(Server.viewings.log(id, report("Ros", 2000, ["Damp"])))
    expect to_call(ana, id).has("Kit") == to_call(ana, id).has("Ros")

    expect tab.has_text(css("body"), "No viewing has the objection “damp” now.")
    wait(15s)
    for label in ["Fix “damp”", "Fix “Damp”", "Save this offer"] { tab.click(label) }
    expect to_call(ana, id) == ["Kit", "Ros"]
  })
}

test "an agent can try out an offer, but has no way to save it" with scenarios, test_tabs {
  play(() => {
    Agency { ana, id, .. } = after_offer()
    tab = ana.open_tab("/apartments/{id}")
    tab.click("What would fill it")
    tab.click("Allow pets")
    expect won_back(tab) == ["3"]
    tab.type("Rent", "1900")
    expect tab.texts(css(".cost"))
      == ["The lower rent costs $1,200 a year, as much as 18 days of standing empty."]
    expect not tab.is_visible("Save this offer") and not tab.is_visible("Withdraw")
  })
}

test "an offer can be saved before anyone has come" with scenarios, test_tabs {
  play(() => {
    Agency { lou, id, .. } = agency()
    tab = lou.open_tab("/apartments/{id}")
    expect tab.is_visible("Nobody has seen this apartment yet")
    tab.set_network(each(:ok, :lost_reply(1)))
    tab.click("Save this offer")
    expect becomes_true(45s, () => tab.is_visible("Withdraw")) and revision(lou, id) == 1
    expect not tab.has_text(css("body"), "changed")
  })
}

fn can_withdraw(tab: BrowserTab) -> Bool {
  tab.reload()
  tab.click("More")
  expect tab.is_visible("Edit listing")
  tab.is_visible("Withdraw offer")
}

test "only an admin is shown the choice to withdraw, and only for an offer that's out"
    with scenarios, test_tabs {
  play(() => {
    Agency { ana, lou, id, .. } = after_two_viewings()
    tab = signed_in("admin").open_tab("/apartments/{id}")
    expect not can_withdraw(tab)
    make_offer(lou, id, 1850, [])
    expect can_withdraw(tab) and not can_withdraw(ana.open_tab("/apartments/{id}"))
    ana.send(close_request(id, 1, :signed))
    expect not can_withdraw(tab)
  })
}

test "an admin withdraws an offer once they've confirmed" with scenarios, test_tabs {
  play(() => {
    Agency { ana, lou, id, .. } = after_two_viewings()
    make_offer(lou, id, 1850, [])
    tab = signed_in("admin").open_tab("/apartments/{id}?tab=callbacks")
    for label in ["More", "Withdraw offer"] { tab.click(label) }
    expect tab.is_visible("Withdraw lou's offer?")
    expect tab.has_text(css("dialog"), "The offer: $1,850 a month · No fixes.")
    tab.click("Cancel")
    expect to_call(ana, id) == ["Priya", "Tom"]

    for label in ["More", "Withdraw offer", "Withdraw it"] { tab.click(label) }
    expect tab.is_visible("Offer withdrawn.") and to_call(ana, id).is_empty()
    expect tab.is_visible("The landlord has no offer out, so there's nobody to call.")
  })
}

test "an admin is stopped if the offer changes while they're confirming" with scenarios, test_tabs {
  has_page_heard = each(true, false)
  play(() => {
    Agency { ana, lou, id, .. } = after_two_viewings()
    tab = signed_in("admin").open_tab("/apartments/{id}")
    make_offer(lou, id, 1850, [])
    wait(15s)
    if not has_page_heard { tab.reload() }
    for label in ["More", "Withdraw offer"] { tab.click(label) }
    if has_page_heard {
      make_offer(lou, id, 1900, [])
      wait(15s)
      tab.click("Withdraw it")
    } else {
      tab.set_network(:late_request(2s))
      tab.click("Withdraw it")
      make_offer(lou, id, 1900, [])
    }

    expect becomes_true(15s, () => tab.has_text(css("body"), "changed"))
    expect ana.send(Server.overviews.one(id)).offer.terms?.rent == 1900
    expect to_call(ana, id) == ["Priya"]

    wait(15s)
    for label in ["More", "Withdraw offer", "Withdraw it"] { tab.click(label) }
    expect to_call(ana, id).is_empty()
  })
}

fn notices(user: TestClient, id: Str) -> List<Text> {
  tab = user.open_tab("/apartments/{id}")
  expect tab.is_visible("12 Elm Street")
  shown = tab.texts(css(".alert strong"))
  tab.close()
  shown
}

test "a landlord is told on what day the agency withdrew their offer, until they save another"
    with scenarios, test_tabs {
  play(() => {
    (Agency { ana, lou, id, .. }, admin) = (after_two_viewings(), signed_in("admin"))
    make_offer(lou, id, 1850, [])
    move_clock(24h)
    admin.send(Server.offers.withdraw(id, Seen.of(1)))
    move_clock(24h)

    // With no offer out, these change nothing.
    for user in [copy admin, copy lou] { user.send(Server.offers.withdraw(id, Seen.of(2))) }
    expect notices(lou, id) == ["The agency withdrew your offer on Mar 2, 2027"]
    expect notices(ana, id).is_empty()

    make_offer(lou, id, 1850, [])
    expect notices(lou, id).is_empty()
    lou.send(Server.offers.withdraw(id, Seen.of(3)))
    admin.send(Server.offers.withdraw(id, Seen.of(4)))
    expect notices(lou, id).is_empty()
  })
}

test "a new landlord sees the log, with no offer and no notice" with scenarios, test_tabs {
  play(() => {
    Agency { ana, lou, lou_id, id } = after_two_viewings()
    ((max, max_id), admin) = (invited("max"), signed_in("admin"))
    to_max = Server.apartments.reassign(id, max_id)
    admin.send(to_max)
    make_offer(max, id, 1850, [])
    ana.send(close_request(id, 2, :declined))
    admin.send(Server.offers.withdraw(id, Seen.of(1)))
    admin.send(to_max)  // Choosing the same landlord isn't a move.
    expect notices(max, id) == ["The agency withdrew your offer on Mar 1, 2027"]

    admin.send(Server.apartments.reassign(id, lou_id))
    tab = lou.open_tab("/apartments/{id}")
    expect tab.texts(css(".standing")) == ["Meet needs", "Final no"]
    expect tab.is_visible("Nobody is called until an offer is saved.")
    expect notices(lou, id).is_empty()

    admin.send(to_max)
    expect notices(max, id).is_empty()
  })
}

test "the banner leaves room for the cheapest offer, however many visitors there are"
    with scenarios, test_tabs {
  set_time_limit(5m)
  play(() => {
    Agency { ana, lou, id, .. } = agency()
    var logged = 0
    for count in [7, 35, 36, 200] {
      for number in logged..count {
        issues: List<Objection> = if number % 3 == 0 { [] } else { ["Job {number}"] }
        _ = ana.send(Server.viewings.log(id, report("Guest{number}", 1900 + number, issues)))
      }

      logged = count
      tab = lou.open_tab("/apartments/{id}")
      tab.resize(1280, 800)
      expect tab.bounding_box(css(".night")).height < 300.0

      // This wins everyone, so the banner has a long list of unpriced fixes too.
      tab.click(css(".suggestions button:last-child"))
      tab.scroll_by(css("html"), 0.0, -100_000.0)
      expect tab.count(css(".window.lit")) == count
      banner = tab.bounding_box(css(".night"))
      cheapest = tab.bounding_box(css(".cheapest [role=status]"))
      expect banner.y >= 0.0 and banner.height < 300.0 and cheapest.y + cheapest.height <= 800.0

      // Every window is inside the banner, and they only shrink when they have to.
      for window in tab.bounding_boxes(css(".window")) {
        expect banner.y < window.y and window.y + window.height < banner.y + banner.height
        expect (window.width.round() == 22.0) == (count <= 35)
      }

      tab.close()
    }
  })
}
