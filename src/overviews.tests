import test_tabs { css }
import server/scenarios { becomes_true }
import ./main { play }
import ./scenes { Agency, after_logging, after_viewings, close_request, make_offer, report }

test "an apartment's card and its log follow it from viewings to a lease"
    with scenarios, test_tabs {
  play(() => {
    Agency { ana, lou, id, .. } = after_viewings()
    (card, log) = (lou.open_tab("/"), ana.open_tab("/apartments/{id}"))
    expect card.texts(css(".facts span")) == ["Asking $2,000", "5 visitors"]
    expect card.texts(css(".progress > *"))
      == ["No offer", "Biggest obstacle: No pets, for 3 visitors"]

    make_offer(lou, id, 1850, ["No pets", "Old carpet"])
    ana.send(close_request(id, 1, :declined))
    expect becomes_true(
      15s,
      () => card.is_visible("Offer out, 2 to call") and log.is_visible("Final no"),
    )
    terms = "$1,850 a month · Allow pets · Replace the carpet"
    expect card.texts(css(".progress p")) == [terms]
    expect card.texts(css(".lit")) == ["2", "3"] and card.texts(css(".shuttered")) == ["1"]
    expect log.texts(css("tr:has(.status) a, .status"))
      == ["Wen", "To call", "Tom", "To call", "Priya", "Final no"]

    ana.send(close_request(id, 3, :signed))
    expect becomes_true(15s, () => card.is_visible("Leased") and log.is_visible("Signed"))
    expect card.texts(css(".lit")) == ["3"] and card.texts(css(".progress p")) == [terms]
    expect log.texts(css("tr:has(.status) a, .status")) == ["Wen", "Signed", "Priya", "Final no"]
    card.click("12 Elm Street")
    expect card.texts(css(".won strong")) == ["Visitor 3"] and not card.is_visible("Try an offer")
    expect card.texts(css(".standing > span")) == ["Final no", "Signed"]
  })
}

test "every screen goes by today's offer for a visitor whose final no is reopened"
    with scenarios, test_tabs {
  play(() => {
    Agency { ana, lou, id, .. } =
      after_logging([report("Priya", 2000, []), report("Tom", 1850, [])])
    make_offer(lou, id, 1800, [])
    ana.send(close_request(id, 2, :declined))
    make_offer(lou, id, 1900, [])

    office = ana.open_tab("/apartments/{id}?tab=callbacks")
    office.click("Reopen Tom")
    expect office.is_visible(
      "Their no will be removed, and they'll be listed whenever an offer suits them."
    )
    office.click("Reopen it")
    expect office.texts(css(".waiting strong")) == ["Priya"]
    office.click("Viewings")
    expect office.texts(css("tr:has(.status) a, .status")) == ["Priya", "To call"]

    home = lou.open_tab("/")
    expect home.is_visible("Offer out, 1 to call")
    expect home.texts(css(".lit")) == ["1"] and home.count(css(".shuttered")) == 0
    home.click("12 Elm Street")
    expect home.is_visible("1 of 2 visitors would have no objection left")
    expect home.texts(css(".visitor strong, .standing"))
      == ["Visitor 1", "Won back", "Visitor 2", "Meet needs"]
  })
}

test "a card names the rent as the biggest obstacle, and is found by its landlord's name"
    with scenarios, test_tabs {
  play(() => {
    office = after_logging([report("Priya", 1900, ["No pets"]), report("Tom", 1850, [])])
    tab = office.ana.open_tab("/")
    tab.type("Search", "LOU")
    expect tab.texts(css(".card h2")) == ["12 Elm Street"]
    expect tab.is_visible("Biggest obstacle: The rent, for 2 visitors")
  })
}
