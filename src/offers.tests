import calls { Edit }
import test_tabs { BrowserTab, css }
import server/scenarios { TestClient, becomes_true, move_clock, wait }
import ../share/objections { Objection }
import ./apartments { Listing }
import ./callbacks
import ./main { play }
import ./overviews
import ./scenes {
  Agency, after_two_viewings, after_viewings, agency, close_request, delete_request, elm_street,
  make_offer, revision, to_call,
}
import ./users { invited, signed_in }

test "only an apartment's landlord saves its offer, and other agents can't withdraw it"
    with scenarios {
  play(() => {
    Agency { ana, lou, id, .. } = agency()
    (max, _) = invited("max")
    make_offer(lou, id, 1850, [])
    saving = Server.offers.save(id, Seen.of(1), Terms { rent: 1800, fixes: [] })
    for agent in [copy ana, signed_in("admin")] {
      expect agent.send(saving) fails e and e.message == "Only the landlord can change the offer."
    }

    withdrawing = Server.offers.withdraw(id, Seen.of(1))
    expect ana.send(withdrawing) fails e
      and e.message == "Only the landlord or an admin can withdraw the offer."
    for call in [saving, withdrawing] { expect max.send(call) fails e and e.kind is :not_found }

    lou.send(Server.offers.withdraw(id, Seen.of(1)))
    expect ana.send(Server.overviews.one(id)).offer.terms is none
  })
}

test "saving the same terms again isn't a change" with scenarios {
  play(() => {
    Agency { lou, id, .. } = agency()
    make_offer(lou, id, 1900, ["No pets", "Old carpet"])
    make_offer(lou, id, 1900, ["Old carpet", "No pets"])
    expect revision(lou, id) == 1
  })
}

test "an old tab can't replace or withdraw a newer offer" with scenarios {
  play(() => {
    Agency { lou, id, .. } = agency()
    make_offer(lou, id, 1900, [])
    expect lou.send(Server.offers.save(id, Seen.of(0), Terms { rent: 1800, fixes: [] })) fails e
      and e.message == changed_elsewhere
    expect lou.send(Server.offers.withdraw(id, Seen.of(0))) fails e
      and e.message == changed_elsewhere
    expect signed_in("admin").send(Server.offers.withdraw(id, Seen.of(0))) fails e
      and e.message == changed_since_seen
  })
}

test "an offer can't promise what can't be fixed" with scenarios {
  play(() => {
    Agency { lou, id, .. } = agency()
    expect make_offer(lou, id, 1900, ["No pets", "Too small"]) fails e
      and e.message.contains("Too small")
  })
}

test "a landlord can't make their apartment too large to delete" with scenarios {
  set_time_limit(2m)
  play(() => {
    (Agency { lou, id, .. }, admin) = (after_viewings(), signed_in("admin"))

    // These just fit in one request.
    fixes = List.filled_by(31_743, i => Objection(i.zero_pad(60)))
    _ = lou.post_call(Server.offers.save(id, Seen.of(0), Terms { rent: 1900, fixes }))
    admin.send(delete_request(admin, id))
  })
}

test "an offer stays within the asking rent, whichever of them moves" with scenarios {
  play(() => {
    Agency { ana, lou, id, .. } = agency()
    expect make_offer(lou, id, 2001, []) fails e and e.message.contains("asking rent of $2,000")
    make_offer(lou, id, 2000, [])
    cheaper = Edit.of(elm_street, Listing { ..elm_street, asking_rent: 1999 })
    expect ana.send(Server.apartments.update(id, cheaper)) fails e and e.field == "asking_rent"
  })
}

test "the agency takes an apartment back from the wrong account, with its log" with scenarios {
  play(() => {
    Agency { ana, lou, lou_id, id } = after_two_viewings()
    ((max, max_id), admin) = (invited("max"), signed_in("admin"))
    admin.send(Server.apartments.reassign(id, max_id))
    make_offer(max, id, 1850, [])
    ana.send(close_request(id, 2, :declined))

    admin.send(Server.offers.withdraw(id, Seen.of(1)))
    expect to_call(ana, id).is_empty() and ana.send(Server.callbacks.count()) == 0
    expect ana.send(close_request(id, 1, :signed)) fails e and e.message.contains("no offer out")

    admin.send(Server.apartments.reassign(id, lou_id))
    expect max.send(Server.overviews.one(id)) fails e and e.kind is :not_found
    shown = lou.send(Server.overviews.one(id))
    expect shown.visitors.map(it => it.said_no) == [false, true] and shown.offer.terms is none
    closed = ana.send(Server.callbacks.for_apartment(id)).closed
    expect closed.map(it => (it.name, it.outcome, it.terms.rent)) == [("Tom", :declined, 1850)]
  })
}

// ## An admin's withdrawal, through the page

fn can_withdraw(tab: BrowserTab) -> Bool {
  tab.reload()
  tab.click("More")
  expect tab.is_visible("Edit listing")
  tab.is_visible("Withdraw offer")
}

test "only an admin is shown the choice to withdraw, and only for an offer that's out"
    with scenarios, test_tabs {
  play(() => {
    Agency { ana, lou, id, .. } = after_two_viewings()
    tab = signed_in("admin").open_tab("/apartments/{id}")
    expect not can_withdraw(tab)
    make_offer(lou, id, 1850, [])
    expect can_withdraw(tab) and not can_withdraw(ana.open_tab("/apartments/{id}"))
    ana.send(close_request(id, 1, :signed))
    expect not can_withdraw(tab)
  })
}

test "an admin withdraws an offer once they've confirmed" with scenarios, test_tabs {
  play(() => {
    Agency { ana, lou, id, .. } = after_two_viewings()
    make_offer(lou, id, 1850, [])
    tab = signed_in("admin").open_tab("/apartments/{id}?tab=callbacks")
    for label in ["More", "Withdraw offer"] { tab.click(label) }
    expect tab.is_visible("Withdraw lou's offer?")
    expect tab.has_text(css("dialog"), "The offer: $1,850 a month · No fixes.")
    tab.click("Cancel")
    expect to_call(ana, id) == ["Priya", "Tom"]

    for label in ["More", "Withdraw offer", "Withdraw it"] { tab.click(label) }
    expect tab.is_visible("Offer withdrawn.") and to_call(ana, id).is_empty()
    expect tab.is_visible("The landlord has no offer out, so there's nobody to call.")
  })
}

test "an admin is stopped if the offer changes while they're confirming" with scenarios, test_tabs {
  has_page_heard = each(true, false)
  play(() => {
    Agency { ana, lou, id, .. } = after_two_viewings()
    tab = signed_in("admin").open_tab("/apartments/{id}")
    make_offer(lou, id, 1850, [])
    wait(15s)
    if not has_page_heard { tab.reload() }
    for label in ["More", "Withdraw offer"] { tab.click(label) }
    if has_page_heard {
      make_offer(lou, id, 1900, [])
      wait(15s)
      tab.click("Withdraw it")
    } else {
      tab.set_network(:late_request(2s))
      tab.click("Withdraw it")
      make_offer(lou, id, 1900, [])
    }

    expect becomes_true(15s, () => tab.has_text(css("body"), "changed"))
    expect ana.send(Server.overviews.one(id)).offer.terms?.rent == 1900
    expect to_call(ana, id) == ["Priya"]

    wait(15s)
    for label in ["More", "Withdraw offer", "Withdraw it"] { tab.click(label) }
    expect to_call(ana, id).is_empty()
  })
}

fn notices(user: TestClient, id: Str) -> List<Text> {
  tab = user.open_tab("/apartments/{id}")
  expect tab.is_visible("12 Elm Street")
  shown = tab.texts(css(".alert strong"))
  tab.close()
  shown
}

test "a landlord is told on what day the agency withdrew their offer, until they save another"
    with scenarios, test_tabs {
  play(() => {
    (Agency { ana, lou, id, .. }, admin) = (after_two_viewings(), signed_in("admin"))
    make_offer(lou, id, 1850, [])
    move_clock(24h)
    admin.send(Server.offers.withdraw(id, Seen.of(1)))
    move_clock(24h)

    // With no offer out, these change nothing.
    for user in [copy admin, copy lou] { user.send(Server.offers.withdraw(id, Seen.of(2))) }
    expect notices(lou, id) == ["The agency withdrew your offer on Mar 2, 2027"]
    expect notices(ana, id).is_empty()

    make_offer(lou, id, 1850, [])
    expect notices(lou, id).is_empty()
    lou.send(Server.offers.withdraw(id, Seen.of(3)))
    admin.send(Server.offers.withdraw(id, Seen.of(4)))
    expect notices(lou, id).is_empty()
  })
}

test "a new landlord sees the log, with no offer and no notice" with scenarios, test_tabs {
  play(() => {
    Agency { ana, lou, lou_id, id } = after_two_viewings()
    ((max, max_id), admin) = (invited("max"), signed_in("admin"))
    to_max = Server.apartments.reassign(id, max_id)
    admin.send(to_max)
    make_offer(max, id, 1850, [])
    ana.send(close_request(id, 2, :declined))
    admin.send(Server.offers.withdraw(id, Seen.of(1)))
    admin.send(to_max)  // Choosing the same landlord isn't a move.
    expect notices(max, id) == ["The agency withdrew your offer on Mar 1, 2027"]

    admin.send(Server.apartments.reassign(id, lou_id))
    tab = lou.open_tab("/apartments/{id}")
    expect tab.texts(css(".standing")) == ["Meet needs", "Final no"]
    expect tab.is_visible("Nobody is called until an offer is saved.")
    expect notices(lou, id).is_empty()

    admin.send(to_max)
    expect notices(max, id).is_empty()
  })
}
