import test_tabs { css, role }
import server/scenarios { TestClient, anonymous, becomes_true }
import ./main { play }
import ./people { invited }
import ./overviews

// Ana is an agent. Lou is the landlord of the apartment `id`, which asks $2,000.
pub data Agency { ana: TestClient, lou: TestClient, lou_id: Text, id: Text }

pub const elm_street = Listing {
  address: "12 Elm Street",
  description: "Two bedrooms",
  asking_rent: 2000,
}

pub fn agency() -> Agency {
  ((ana, _), (lou, lou_id)) = (invited("ana", :agent), invited("lou"))
  id = ana.send(Server.apartments.add(elm_street, lou_id))
  Agency { ana, lou, lou_id, id }
}

test "an apartment is seen by its landlord and the agents, and nobody else" with scenarios {
  play(() => {
    Agency { ana, lou, id, .. } = agency()
    (max, max_id) = invited("max")
    other_id =
      ana.send(Server.apartments.add(Listing { ..elm_street, address: "3 Oak Lane" }, max_id))
    expect lou.send(Server.overviews.list()).map(it => it.id) == [id]
    expect max.send(Server.overviews.list()).map(it => it.id) == [other_id]
    expect ana.send(Server.overviews.list()).map(it => it.id) == [other_id, id]
    expect max.send(Server.overviews.one(id)) fails e and e.kind is :not_found
    expect anonymous().send(Server.overviews.list()) fails e and e.kind is :signed_out
  })
}

test "only an agent adds an apartment, and only for a landlord" with scenarios {
  play(() => {
    Agency { ana, lou, lou_id, .. } = agency()
    expect lou.send(Server.apartments.add(elm_street, lou_id)) fails e and e.kind is :forbidden
    ana.send(Server.people.set_disabled(lou_id, true))
    for owner in [copy lou_id, invited("bo", :agent).1, "nobody"] {
      expect ana.send(Server.apartments.add(elm_street, owner)) fails e
        and e.message == "Choose one of the landlords."
    }
  })
}

// ## Through the page

test "an agent adds an apartment, and it appears for its landlord" with scenarios, test_tabs {
  play(() => {
    (office, home) = (invited("ana", :agent).0.open_tab("/"), invited("lou").0.open_tab("/"))
    expect home.has_text(css(".empty"), "Ask your agent")
      and not home.is_visible("Add an apartment")
    office.click("Add an apartment")
    office.type("Address", "3 Oak Lane")
    office.type("Asking rent", "0")
    office.type("Landlord", "lou")
    office.click(role(:option, "lou (lou@example.com)"))
    office.click("Add apartment")
    expect office.is_visible("Enter a whole number of dollars, from 1 to 1,000,000.")
    office.type("Asking rent", "1450")
    office.click("Add apartment")
    expect office.is_visible("Asking $1,450 a month") and office.is_visible("Landlord: lou")
    expect becomes_true(15s, () => home.is_visible("3 Oak Lane"))
  })
}

test "an agent searches for an apartment and edits its listing" with scenarios, test_tabs {
  play(() => {
    Agency { ana, lou, id, .. } = agency()
    tab = ana.open_tab("/")
    tab.type("Search", "oak")
    expect tab.is_visible("No apartment matches that search.")
    tab.type("Search", "ELM")
    tab.click("12 Elm Street")
    tab.click("More")
    tab.click("Edit listing")
    tab.type("Asking rent", "2100")
    tab.click("Save")
    expect tab.is_visible("Asking $2,100 a month")

    stale = Server.apartments.update(id, Edit.of(elm_street, elm_street))
    expect ana.send(stale) fails e and e.code == "changed_elsewhere"
    expect lou.send(stale) fails e and e.kind is :forbidden
  })
}
