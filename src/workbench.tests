// Trying out an offer on the landlord's screen, and saving it.
import test_tabs { BrowserTab, css }
import server/scenarios { becomes_true, wait }
import ./main { play }
import ./scenes {
  Agency, after_offer, after_viewings, agency, close_request, correction, make_offer, report,
  revision, to_call,
}
import ./viewings

// The numbers of the visitors who are won back. The count, the windows and the chart have to agree.
fn won_back(tab: BrowserTab) -> List<Text> {
  numbers = tab.texts(css(".window.lit"))
  expect tab.texts(css(".count strong")) == ["{numbers.size}"]
  expect tab.texts(css(".won strong")).sorted() == numbers.map(number => "Visitor {number}")
  numbers
}

test "a landlord tries out an offer, and saving it gives the agent those visitors"
    with scenarios, test_tabs {
  play(() => {
    Agency { ana, lou, id, .. } = after_viewings()
    tab = lou.open_tab("/apartments/{id}")
    expect tab.is_visible("0 of 5 visitors would have no objection left")
    expect tab.texts(css(".fix-name, .fix small, .fix .badge")) == [
      "Allow pets",
      "Raised by 3",
      "Wins 1",
      "Replace the carpet",
      "Raised by 2",
      "Fix “Broken buzzer”",
      "Raised by 1",
    ]

    tab.click("Allow pets")
    tab.click("Replace the carpet")
    tab.type("Rent", "1901")
    expect won_back(tab) == ["1"]
    for rent in ["1895", "1900"] { tab.type("Slide the rent", rent) }
    expect won_back(tab) == ["1", "2"] and tab.value("Rent") == "1900"
    expect tab.is_visible("$1,200 in rent and $0 in fixes, as much as 18 days of standing empty.")
    expect to_call(ana, id).is_empty()

    tab.click("Save this offer")
    expect tab.is_visible("Offer saved. Your agent has 2 visitors to call.")
    expect to_call(ana, id) == ["Priya", "Tom"] and tab.is_disabled("Save this offer")
    expect not tab.received_text().contains("Priya")
  })
}

test "the chart shows each limit against the rent, and what's left in the way"
    with scenarios, test_tabs {
  play(() => {
    Agency { lou, id, .. } = after_offer()
    tab = lou.open_tab("/apartments/{id}")
    expect tab.texts(css(".limit")) == ["$2,100", "$2,000", "$1,900", "$1,850", "$1,700"]
    expect tab.texts(css(".visitor .warning, .visitor .danger"))
      == ["Too small", "$150 too high", "Broken buzzer"]
    expect tab.texts(css(".standing"))
      == ["Can't be won", "Won back", "Won back", "Won back", "Meet needs"]

    expect tab.texts(css(".is-within")) == ["$2,100", "$2,000", "$1,900", "$1,850"]

    // The scale runs from $1,625 to $2,125.
    for i, percent in [95, 75, 55, 45, 15] {
      row = ".visitor:nth-child({i + 1})"
      expect (tab.attribute(css("{row} .reach"), "style") else "").contains("{percent}%")
      expect (tab.attribute(css("{row} .rent-line"), "style") else "").contains("45%")
    }
  })
}

test "a landlord starts from a suggestion, or from one visitor's needs" with scenarios, test_tabs {
  play(() => {
    Agency { lou, id, .. } = after_viewings()
    tab = lou.open_tab("/apartments/{id}")
    expect tab.texts(css(".suggestions strong, .suggestions span")) == [
      "$2,000, 1 fix", "Wins back 1", "$1,850, no fixes", "Wins back 1", "$1,700, 3 fixes",
      "Wins back 4",
    ]
    tab.click(css(".suggestions button:last-child"))
    expect won_back(tab) == ["1", "2", "3", "5"]
    expect tab.texts(css(".suggestions [aria-pressed=true] small")) == ["Most visitors"]
    expect tab.attribute("Slide the rent", "min") == "1600"
    tab.click("Start over")
    tab.click("Meet needs of visitor 5")
    expect won_back(tab) == ["3", "5"] and not tab.is_checked("Allow pets")

    for mistake in ["2001", "", "18oo", "0"] {
      tab.type("Rent", mistake)
      expect tab.is_disabled("Save this offer")
      expect tab.is_visible("Enter a whole number of dollars, up to $2,000.")
    }
  })
}

test "a landlord's count drops at a final no, and they can withdraw" with scenarios, test_tabs {
  play(() => {
    Agency { ana, lou, id, .. } = after_offer()
    tab = lou.open_tab("/apartments/{id}")
    ana.send(close_request(id, 1, :declined))
    expect becomes_true(15s, () => tab.is_visible("2 of 4 visitors would have no objection left"))
    expect won_back(tab) == ["2", "3"]
    tab.click("Withdraw")
    tab.click("Withdraw it")
    expect to_call(ana, id).is_empty() and tab.value("Rent") == "2000"
  })
}

test "every figure on the workbench leaves out a final no" with scenarios, test_tabs {
  play(() => {
    Agency { ana, lou, id, .. } = after_offer()
    ana.send(close_request(id, 1, :declined))
    tab = lou.open_tab("/apartments/{id}")
    expect tab.is_visible("The count leaves out 1 who gave a final no.")
    expect tab.texts(css(".fix small")) == ["Raised by 2", "Raised by 2", "Raised by 1"]
    expect tab.texts(css(".suggestions strong, .suggestions span")) == [
      "$1,900, 2 fixes", "Wins back 1", "$1,850, no fixes", "Wins back 1", "$1,700, 3 fixes",
      "Wins back 3",
    ]
    expect tab.texts(css(".standing"))
      == ["Can't be won", "Final no", "Won back", "Won back", "Meet needs"]

    tab.type("Rent", "1800")
    tab.click("Save this offer")
    expect tab.is_visible("Offer saved. Your agent has 2 visitors to call.")
    expect to_call(ana, id) == ["Tom", "Wen"]
  })
}

test "a landlord can take back a fix that nobody raises any more" with scenarios, test_tabs {
  play(() => {
    Agency { lou, id, .. } = after_viewings()
    make_offer(lou, id, 2000, ["No washer"])
    tab = lou.open_tab("/apartments/{id}")
    tab.click("Install a washer")
    tab.click("Save this offer")
    expect tab.texts(css(".saved-offer p")) == ["$2,000 a month · No fixes"]
    expect tab.is_visible("This offer keeps the full asking rent.")
  })
}

test "two visitors with the same objection are listed together, even after it's respelled"
    with scenarios, test_tabs {
  play(() => {
    Agency { ana, lou, id, .. } = agency()
    (typed, corrected) = (report("Kit", 2000, ["damp"]), report("Kit", 2000, ["Damp"]))
    _ = ana.send(Server.viewings.log(id, typed))
    tab = lou.open_tab("/apartments/{id}")
    tab.click("Fix “damp”")
    _ = ana.send(Server.viewings.correct(id, 1, correction(typed, corrected)))
    wait(15s)
    tab.click("Save this offer")
    _ = ana.send(Server.viewings.log(id, report("Ros", 2000, ["Damp"])))
    expect to_call(ana, id).has("Kit") == to_call(ana, id).has("Ros")

    expect tab.has_text(css("body"), "No viewing has the objection “damp” now.")
    wait(15s)
    for label in ["Fix “damp”", "Fix “Damp”", "Save this offer"] { tab.click(label) }
    expect to_call(ana, id) == ["Kit", "Ros"]
  })
}

test "an agent can try out an offer, but has no way to save it" with scenarios, test_tabs {
  play(() => {
    Agency { ana, id, .. } = after_offer()
    tab = ana.open_tab("/apartments/{id}")
    tab.click("What would fill it")
    tab.click("Allow pets")
    expect won_back(tab) == ["3"]
    tab.type("Rent", "1900")
    expect tab.texts(css(".cost"))
      == ["The lower rent costs $1,200 a year, as much as 18 days of standing empty."]
    expect not tab.is_visible("Save this offer") and not tab.is_visible("Withdraw")
  })
}

test "an offer can be saved before anyone has come" with scenarios, test_tabs {
  play(() => {
    Agency { lou, id, .. } = agency()
    tab = lou.open_tab("/apartments/{id}")
    expect tab.is_visible("Nobody has seen this apartment yet")
    tab.set_network(each(:ok, :lost_reply(1)))
    tab.click("Save this offer")
    expect becomes_true(45s, () => tab.is_visible("Withdraw")) and revision(lou, id) == 1
    expect not tab.has_text(css("body"), "changed")
  })
}
