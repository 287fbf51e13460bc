// The stop for a changed offer, whose rule is in site/src/quotes.stet.
import calls { Edit, Seen }
import sim
import test_tabs { BrowserTab, TabStorageArea, css, role }
import server/scenarios { becomes_true, wait }
import ../share/matching { Terms }
import ./apartments { Listing }
import ./callbacks
import ./main { play }
import ./offers
import ./outcomes
import ./overviews
import ./scenes {
  Agency, after_offer, after_one_visitor, after_two_viewings, elm_street, make_offer, report,
  revision, to_call,
}
import ./users { invited, sign_in_by_form, signed_in }

test "an agent is stopped if the offer changes while they're confirming" with scenarios, test_tabs {
  play(() => {
    Agency { ana, lou, id, .. } = after_offer()
    tab = ana.open_tab("/callbacks")
    tab.click("Signed by Priya")
    make_offer(lou, id, 2000, ["No pets"])
    wait(15s)
    tab.click("Record the lease")
    expect tab.has_text(css("body"), "changed") and to_call(ana, id) == ["Priya"]

    tab.click("Signed by Priya")
    expect tab.is_visible("The offer: $2,000 a month · Allow pets")
    tab.click("Record the lease")
    expect ana.send(Server.callbacks.for_apartment(id)).closed.map(it => it.terms.rent) == [2000]
  })
}

test "an agent is told if a new offer overtakes their answer" with scenarios, test_tabs {
  play(() => {
    Agency { ana, lou, id, .. } = after_offer()
    tab = ana.open_tab("/callbacks")
    tab.click("Signed by Tom")
    tab.set_network(:late_request(2s))
    tab.click("Record the lease")
    make_offer(lou, id, 2000, ["No pets"])
    expect becomes_true(15s, () => tab.has_text(css("body"), "The landlord has changed the offer"))
    expect ana.send(Server.callbacks.for_apartment(id)).closed.is_empty()
  })
}

test "an agent who has been stopped is stopped again only by another change"
    with scenarios, test_tabs {
  play(() => {
    Agency { ana, lou, id, .. } = after_offer()
    tab = ana.open_tab("/callbacks")
    tab.click("Signed by Priya")
    tab.set_network(:late_request(2s))
    tab.click("Record the lease")
    make_offer(lou, id, 1950, ["No pets"])
    expect becomes_true(15s, () => tab.has_text(css("body"), "The landlord has changed the offer"))
    tab.set_network(:ok)

    rent = each(1950, 2000)
    make_offer(lou, id, rent, ["No pets"])
    wait(15s)
    tab.click("Signed by Priya")
    tab.click("Record the lease")
    expect to_call(ana, id).has("Priya") == (rent == 2000)
  })
}

test "an agent is told if the visitor leaves the list while they're confirming"
    with scenarios, test_tabs {
  play(() => {
    Agency { ana, lou, id, .. } = after_offer()
    tab = ana.open_tab("/callbacks")
    tab.click("Signed by Tom")
    make_offer(lou, id, 2000, ["No pets"])
    wait(15s)
    expect tab.has_text(css("body"), "This page changed before you could answer")
    expect not tab.is_visible("Record the lease")
    expect ana.send(Server.callbacks.for_apartment(id)).closed.is_empty()
  })
}

test "an agent is stopped if the offer is withdrawn and replaced during their call"
    with scenarios, test_tabs {
  play(() => {
    Agency { ana, lou, id, .. } = after_offer()
    tab = ana.open_tab("/callbacks")
    lou.send(Server.offers.withdraw(id, Seen.of(1)))
    wait(15s)
    make_offer(lou, id, 2000, ["No pets"])
    wait(15s)
    tab.click("Signed by Priya")
    tab.click("Record the lease")
    expect ana.send(Server.callbacks.for_apartment(id)).closed.map(it => it.terms.rent) == []
    expect tab.has_text(css("body"), "The landlord has changed the offer")
  })
}

test "an agent is stopped once if an admin withdraws the offer, and the same one is saved again"
    with scenarios, test_tabs {
  play(() => {
    Agency { ana, lou, id, .. } = after_two_viewings()
    make_offer(lou, id, 1850, [])
    tab = ana.open_tab("/callbacks")
    signed_in("admin").send(Server.offers.withdraw(id, Seen.of(1)))
    wait(each(0s, 15s))
    make_offer(lou, id, 1850, [])
    wait(15s)

    for label in ["Signed by Priya", "Record the lease"] { tab.click(label) }
    expect tab.has_text(css("body"), "changed the offer since you saw it")
    expect ana.send(Server.callbacks.for_apartment(id)).closed.is_empty()

    for label in ["Signed by Priya", "Record the lease"] { tab.click(label) }
    expect lou.send(Server.overviews.one(id)).lease.map(it => (it.visitor, it.terms.rent))
      == (1, 1850)
  })
}

const priya = report("Priya", 2000, [])
const at_1800 = Terms { rent: 1800, fixes: [] }

fn sign_priya(tab: BrowserTab) {
  for label in ["Signed by Priya", "Record the lease"] { tab.click(label) }
}

fn leased_at(office: Agency) -> Int? {
  Int((try office.lou.send(Server.overviews.one(office.id)).lease).terms.rent)
}

test "an agent is stopped once for a changed offer, though their page is reloaded"
    with scenarios, test_tabs {
  play(() => {
    office = after_one_visitor(priya, at_1800)
    tab = office.ana.open_tab("/callbacks")
    make_offer(office.lou, office.id, 2000, [])
    tab.reload()
    sign_priya(tab)
    expect tab.has_text(css("body"), "Go over the new terms") and leased_at(office) is none
    tab.reload()
    sign_priya(tab)
    expect leased_at(office) == 2000
  })
}

test "a change to the listing doesn't stop an agent" with scenarios, test_tabs {
  play(() => {
    office = after_one_visitor(priya, at_1800)
    tab = office.ana.open_tab("/callbacks")
    changed = Listing { ..elm_street, description: "Top floor", asking_rent: 1900 }
    _ = office.ana.send(Server.apartments.update(office.id, Edit.of(elm_street, changed)))
    wait(15s)
    expect tab.texts(css("article hgroup")) == ["12 Elm Street Top floor"]
    sign_priya(tab)
    expect leased_at(office) == 1800
  })
}

type Start = same_offer | other_agent | new_tab | new_sign_in

test "nobody is stopped whose tab has only listed the visitor under the present offer"
    with scenarios, test_tabs {
  start = Start.all[each(0..Start.all.size)]
  play(() => {
    office = after_one_visitor(priya, at_1800)
    var tab = office.ana.open_tab("/callbacks")
    rent = if start is :same_offer { 1800 } else { 2000 }
    make_offer(office.lou, office.id, rent, [])
    match start {
      :same_offer => tab.reload()
      :other_agent => tab = invited("bo", :agent).0.open_tab("/callbacks")
      :new_tab => tab = office.ana.open_tab("/callbacks")
      :new_sign_in => {
        for label in ["Account menu", "Sign out"] { tab.click(label) }
        sign_in_by_form(tab, "ana", "a-password")
        tab.visit("/callbacks")
      }
    }

    sign_priya(tab)
    expect leased_at(office) == rent
  })
}

test "a callback list keeps no name or contact on the device" with scenarios, test_tabs {
  play(() => {
    tab = after_one_visitor(priya, at_1800).ana.open_tab("/callbacks")
    expect tab.is_visible("Priya")
    for area in TabStorageArea.all {
      for key in tab.stored_keys(area) {
        entry = "{key} {tab.stored(area, key) else ""}"
        expect not entry.contains("Priya") and not entry.contains("555-0100")
      }
    }
  })
}

test "a device that can't keep anything still stops an agent once" with scenarios, test_tabs {
  is_reloaded = each(false, true)
  play(() => {
    office = after_one_visitor(priya, at_1800)
    tab = office.ana.open_tab("/")
    tab.set_storage_full(true)
    tab.visit("/callbacks")
    make_offer(office.lou, office.id, 2000, [])
    wait(15s)
    expect not tab.is_visible(role(:alert))
    if is_reloaded {
      tab.reload()
    } else {
      sign_priya(tab)
      expect tab.has_text(css("body"), "Go over the new terms") and leased_at(office) is none
    }

    sign_priya(tab)
    expect leased_at(office) == 2000
  })
}

// What can happen while an agent has Priya on the phone.
type Interruption = withdrawal | offer_without_her | dearer_offer | first_offer | change_of_screen

test "an agent is stopped once if the offer has changed, whatever their screen showed meanwhile"
    with scenarios, test_tabs {
  set_time_limit(5m)
  kinds = Interruption.all
  interruptions = [kinds[each(0..kinds.size)], kinds[each(0..kinds.size)], Interruption.first_offer]
  (button, accept) =
    each(("Signed by Priya", "Record the lease"), ("Final no from Priya", "Record the no"))
  play(() => {
    Agency { ana, lou, id, .. } = after_offer()
    tab = ana.open_tab("/callbacks")
    for interruption in interruptions {
      match interruption {
        :withdrawal => lou.send(Server.offers.withdraw(id, Seen.of(revision(lou, id))))
        :offer_without_her => make_offer(lou, id, 1850, [])
        :dearer_offer => make_offer(lou, id, 2000, ["No pets"])
        :first_offer => make_offer(lou, id, 1850, ["No pets", "Old carpet"])
        :change_of_screen => {
          tab.click("Apartments")
          tab.click("12 Elm Street")
          tab.click("Callback list")
        }
      }

      wait(5s)
    }

    if revision(lou, id) != 1 {
      tab.click(button)
      tab.click(accept)
      expect to_call(ana, id).has("Priya") and tab.has_text(css("body"), "changed")
    }

    tab.click(button)
    tab.click(accept)
    expect ana.send(Server.callbacks.for_apartment(id)).closed.map(it => it.name) == ["Priya"]
  })
}

type StepCount = Int where 5 <= it <= 15

test "a tab is stopped just when the offer has changed since it listed that visitor, or stopped" (
  steps: StepCount,
) with scenarios, test_tabs {
  set_time_limit(5m)
  play(() => {
    Agency { ana, lou, id, .. } = after_two_viewings()
    make_offer(lou, id, 1900, [])
    tab = ana.open_tab("/apartments/{id}?tab=callbacks")
    var quoted = Map<Text, Int>()
    for _ in 0..steps {
      listed = to_call(ana, id)
      for name in listed { _ = quoted.get_or_insert(name, revision(lou, id)) }

      match Sim.below(6) {
        0..=1 => make_offer(lou, id, sim.one_of([1800, 1850, 1900, 1950]), [])
        2 => tab.reload()
        3 => {
          tab.visit("/")
          make_offer(lou, id, sim.one_of([1800, 1900]), [])
          tab.back()
        }
        else => if not listed.is_empty() {
          name = sim.one_of(listed)
          expect is_stopped(tab, name) == (quoted.get(name) != revision(lou, id))
          quoted[name] = revision(lou, id)
          for call in ana.send(Server.callbacks.for_apartment(id)).closed {
            ana.send(Server.outcomes.reopen(id, Seen.of(call)))
          }
        }
      }

      wait(3s)
    }
  })
}

// Tries to record a lease or a final no.
fn is_stopped(tab: BrowserTab, name: Str) -> Bool {
  (button, accept) =
    sim.one_of([("Signed by", "Record the lease"), ("Final no from", "Record the no")])
  for label in ["{button} {name}", Text(accept)] { tab.click(label) }
  is_open = not tab.is_visible("Reopen {name}")
  if is_open { expect tab.has_text(css("body"), "Go over the new terms") }
  is_open
}
