import test_tabs { css, role }
import server/scenarios { TestClient, anonymous, becomes_true, wait }
import ../share/matching { Objections }
import ../share/pricing { Price }
import ./main { play }
import ./overviews
import ./people
import ./rows { Description }
import ./scenes {
  Agency, after_offer, after_two_viewings, after_viewings, agency, close_request, correction,
  delete_request, elm_street, log_all, make_offer, report, saved_prices, set_price,
}
import ./users { invited, signed_in }
import ./viewings

test "an apartment is seen by its landlord and the agents, and nobody else" with scenarios {
  play(() => {
    Agency { ana, lou, id, .. } = agency()
    (max, max_id) = invited("max")
    other_id =
      ana.send(Server.apartments.add(Listing { ..elm_street, address: "3 Oak Lane" }, max_id))
    expect lou.send(Server.overviews.list()).map(it => it.id) == [id]
    expect max.send(Server.overviews.list()).map(it => it.id) == [other_id]
    expect ana.send(Server.overviews.list()).map(it => it.id) == [other_id, id]
    expect max.send(Server.overviews.one(id)) fails e and e.kind is :not_found
    expect anonymous().send(Server.overviews.list()) fails e and e.kind is :signed_out
  })
}

test "only an agent adds an apartment, and only for a landlord" with scenarios {
  play(() => {
    Agency { ana, lou, lou_id, .. } = agency()
    expect lou.send(Server.apartments.add(elm_street, lou_id)) fails e and e.kind is :forbidden
    ana.send(Server.people.set_disabled(lou_id, true))
    for owner in [copy lou_id, invited("bo", :agent).1, "nobody"] {
      expect ana.send(Server.apartments.add(elm_street, owner)) fails e
        and e.message == "Choose one of the landlords."
    }
  })
}

test "a landlord can't delete or reassign an apartment, and an offer isn't passed on"
    with scenarios {
  play(() => {
    Agency { ana, lou, id, .. } = after_offer()
    to_max = Server.apartments.reassign(id, invited("max").1)
    deleting = delete_request(ana, id)
    expect lou.send(to_max) fails e and e.kind is :forbidden
    expect lou.send(deleting) fails e and e.kind is :forbidden
    expect signed_in("admin").send(to_max) fails e and e.message.contains("while there's an offer")
    expect ana.send(deleting) fails e and e.message.contains("Only an admin")
  })
}

test "an invitation isn't withdrawn while that landlord has an apartment" with scenarios {
  play(() => {
    admin = signed_in("admin")
    admin.send(Server.people.invite("Max", "max@example.com", :landlord))
    max_id = copy admin.send(Server.people.list())[1].id
    id = admin.send(Server.apartments.add(elm_street, max_id))
    expect admin.send(Server.people.withdraw(max_id)) fails e and e.message.contains("an apartment")
    expect invited("ana", :agent).0.send(Server.people.withdraw(max_id)) fails e
      and e.message.contains("An admin can change its landlord")
    admin.send(delete_request(admin, id))
    admin.send(Server.people.withdraw(max_id))
  })
}

type Log = List<Objections> where 1 <= it.size <= 5

test "the request that deletes an apartment doesn't grow with its log or its offer" (log: Log)
    with scenarios {
  play(() => {
    (Agency { ana, lou, id, .. }, admin) = (agency(), signed_in("admin"))
    when_empty = delete_request(admin, id).body.size
    for i, objections in log {
      _ = ana.send(Server.viewings.log(id, report("{i}", 1900, objections)))
    }

    make_offer(lou, id, 1900, ["No pets"])
    expect delete_request(admin, id).body.size == when_empty
    admin.send(delete_request(admin, id))
  })
}

type Change =
  | listing
  | landlord
  | new_viewing
  | corrected_viewing
  | deleted_viewing
  | offer
  | offer_and_back
  | final_no
  | lease

test "an apartment isn't deleted if any part of it has changed since the admin saw it"
    with scenarios {
  change = Change.all[each(0..Change.all.size)]
  play(() => {
    (Agency { ana, lou, id, .. }, admin) = (after_two_viewings(), signed_in("admin"))
    if change is not :landlord { make_offer(lou, id, 1850, []) }
    (stale, tom) = (delete_request(admin, id), ana.send(Server.viewings.one(id, 2)))
    match change {
      :listing => {
        dearer = Listing { ..elm_street, asking_rent: 2001 }
        _ = ana.send(Server.apartments.update(id, Edit.of(elm_street, dearer)))
      }
      :landlord => admin.send(Server.apartments.reassign(id, invited("max").1))
      :new_viewing => _ = ana.send(Server.viewings.log(id, report("Kit", 1900, [])))
      :corrected_viewing => _ =
        ana.send(Server.viewings.correct(id, 2, correction(tom.report, report("Tom", 1851, []))))
      :deleted_viewing => ana.send(Server.viewings.delete(id, Seen.of(tom)))
      :offer => make_offer(lou, id, 1800, [])
      :offer_and_back => {
        for rent in [1800, 1850] { make_offer(lou, id, rent, []) }
      }
      :final_no => ana.send(close_request(id, 2, :declined))
      :lease => ana.send(close_request(id, 2, :signed))
    }

    expect admin.send(stale) fails e and e.code == "changed_elsewhere"
    admin.send(delete_request(admin, id))
    expect ana.send(Server.overviews.list()).is_empty()
  })
}

// ## Through the page

test "an agent adds an apartment, and it appears for its landlord" with scenarios, test_tabs {
  play(() => {
    (office, home) = (invited("ana", :agent).0.open_tab("/"), invited("lou").0.open_tab("/"))
    expect home.has_text(css(".empty"), "Ask your agent")
      and not home.is_visible("Add an apartment")
    office.click("Add an apartment")
    office.type("Address", "3 Oak Lane")
    office.type("Asking rent", "0")
    office.type("Landlord", "lou")
    office.click(role(:option, "lou (lou@example.com)"))
    office.click("Add apartment")
    expect office.is_visible("Enter a whole number of dollars, from 1 to 1,000,000.")
    office.type("Asking rent", "1450")
    office.click("Add apartment")
    expect office.is_visible("Asking $1,450 a month") and office.is_visible("Landlord: lou")
    expect becomes_true(15s, () => home.is_visible("3 Oak Lane"))
  })
}

test "an agent searches for an apartment and edits its listing" with scenarios, test_tabs {
  play(() => {
    Agency { ana, lou, id, .. } = agency()
    tab = ana.open_tab("/")
    tab.type("Search", "oak")
    expect tab.is_visible("No apartment matches that search.")
    tab.type("Search", "ELM")
    tab.click("12 Elm Street")
    tab.click("More")
    tab.click("Edit listing")
    tab.type("Asking rent", "2100")
    tab.click("Save")
    expect tab.is_visible("Asking $2,100 a month")

    stale = Server.apartments.update(id, Edit.of(elm_street, elm_street))
    expect ana.send(stale) fails e and e.code == "changed_elsewhere"
    expect lou.send(stale) fails e and e.kind is :forbidden
  })
}

test "an apartment moves to the right landlord, and the wrong one loses sight of it"
    with scenarios, test_tabs {
  play(() => {
    Agency { lou, id, .. } = after_viewings()
    ((max, _), admin) = (invited("max"), signed_in("admin"))
    (office, home) = (admin.open_tab("/apartments/{id}"), lou.open_tab("/apartments/{id}"))
    office.click("More")
    office.click("Change landlord")
    office.type("Landlord", "max")
    office.click(role(:option, "max (max@example.com)"))
    office.click("Save")
    expect max.send(Server.overviews.one(id)).visitors.size == 5
    expect becomes_true(15s, () => home.is_visible("We can't find that apartment."))
  })
}

test "only an admin changes a landlord, whether or not there are viewings"
    with scenarios, test_tabs {
  play(() => {
    (Agency { ana, lou_id, id, .. }, (max, max_id)) = (after_two_viewings(), invited("max"))
    unseen_id = ana.send(Server.apartments.add(elm_street, lou_id))
    for moved_id in [id, unseen_id] {
      to_max = Server.apartments.reassign(moved_id, max_id)
      expect ana.send(to_max) fails e and e.kind is :forbidden
      expect max.send(Server.overviews.one(moved_id)) fails e and e.kind is :not_found
      signed_in("admin").send(to_max)
      expect max.send(Server.overviews.one(moved_id)).is_own
    }

    tab = ana.open_tab("/apartments/{id}")
    tab.click("More")
    expect tab.is_visible("Edit listing") and not tab.is_visible("Change landlord")
  })
}

test "an admin deletes an apartment with all that's in it" with scenarios, test_tabs {
  play(() => {
    Agency { ana, lou, id, .. } = after_offer()
    ana.send(close_request(id, 1, :declined))
    ana.send(close_request(id, 2, :signed))
    tab = signed_in("admin").open_tab("/apartments/{id}")
    tab.click("More")
    tab.click("Delete apartment")
    tab.click("Delete")
    expect tab.address() == "/" and lou.send(Server.overviews.list()).is_empty()
    expect ana.send(Server.viewings.one(id, 2)) fails e and e.kind is :not_found
  })
}

test "an admin's deletion is stopped once by a viewing that's logged before they confirm"
    with scenarios, test_tabs {
  is_asking = each(true, false)
  play(() => {
    Agency { ana, lou, id, .. } = after_two_viewings()
    tab = signed_in("admin").open_tab("/apartments/{id}")
    tab.click("More")
    if is_asking { tab.click("Delete apartment") }
    _ = ana.send(Server.viewings.log(id, report("Kit", 1900, [])))
    wait(15s)
    if not is_asking { tab.click("Delete apartment") }
    tab.click("Delete")
    expect tab.has_text(css("body"), "changed")
    expect lou.send(Server.overviews.one(id)).visitors.size == 3

    for label in ["More", "Delete apartment", "Delete"] { tab.click(label) }
    expect lou.send(Server.overviews.list()).is_empty()
  })
}

// ## Apartments at one address

// Max has an apartment at 7 Tower Road for each description, added in that order, and Ana has
// someone to call at each but the last.
fn tower_road(descriptions: [Description]) -> (TestClient, TestClient, List<Text>) {
  ((ana, _), (max, max_id)) = (invited("ana", :agent), invited("max"))
  ids = descriptions.map(description => {
    ana.send(
      Server.apartments.add(
        Listing { address: "7 Tower Road", description, asking_rent: 2000 },
        max_id,
      )
    )
  })

  for id in ids { log_all(ana, id, [report("Kit", 2000, ["No pets"])]) }
  for id in ids[..ids.size - 1] { make_offer(max, id, 2000, ["No pets"]) }
  (ana, max, ids)
}

test "apartments at one address are told apart by their descriptions" with scenarios, test_tabs {
  play(() => {
    (ana, max, ids) = tower_road(["Apt 1", "Apt 2", "Apt 3"])
    set_price(max, ids[0], "No pets", Price { monthly: 25 })
    set_price(max, ids[1], "No pets", Price { monthly: 40 })
    tab = max.open_tab("/apartments/{ids[2]}")
    tab.click("Copy prices from…")
    expect tab.texts(css("[role=menuitem]")) == ["7 Tower Road Apt 2", "7 Tower Road Apt 1"]
    tab.click("7 Tower Road Apt 1")
    expect saved_prices(max, ids[2]) == [("No pets", Price { monthly: 25 })]

    tab.visit("/")
    expect tab.texts(css(".card :is(h2, .description)"))
      == ["7 Tower Road", "Apt 3", "7 Tower Road", "Apt 2", "7 Tower Road", "Apt 1"]
    expect ana.open_tab("/callbacks").texts(css("article hgroup"))
      == ["7 Tower Road Apt 1", "7 Tower Road Apt 2"]
  })
}

test "wherever apartments are listed, each has its whole description, and fits a phone"
    with scenarios, test_tabs {
  set_time_limit(5m)
  width = each(320, 390)
  play(() => {
    descriptions = [
      "Apt 1",
      "W".repeat(200),
      "",
      "{"Sunny room, ".repeat(16)}<b>3</b>",
      " ",
      "Apt 6",
    ]
    (ana, max, ids) = tower_road(descriptions.map(it => Description(it)))
    named = descriptions.map(it => Text("7 Tower Road {it}".trim()))
    for (user, path, rows, expected) in [
      (copy max, "/", ".card hgroup", named.reversed()),
      (copy ana, "/", ".card hgroup", named.reversed()),
      (copy ana, "/callbacks", "article hgroup", named.filter(it => it != named[5])),
      (copy max, "/apartments/{ids[5]}", "[role=menuitem]", named[..5].reversed()),
    ] {
      tab = user.open_tab(path)
      tab.resize(width, 700)
      if rows == "[role=menuitem]" { tab.click("Copy prices from…") }
      expect tab.texts(css(rows)).map(row => Text(row.cut_text(" Asking").0)) == expected
      expect not tab.overflows_horizontally(css("html, {rows}, {rows} .description"))
      for box in tab.bounding_boxes(css(rows)) {
        expect box.x >= 0.0 and box.x + box.width <= F64(width)
      }

      tab.visit("/apartments/{ids[1]}")
      expect not tab.overflows_horizontally(css("html"))
      tab.close()
    }
  })
}
