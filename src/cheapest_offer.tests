// The cheapest offer on the landlord's screen. site/src/cheapest.tests tests the search itself.
import calls { Edit }
import test_tabs { css }
import server/scenarios { wait }
import ../share/pricing { Price }
import ./apartments { Listing }
import ./main { play }
import ./scenes {
  Agency, after_pricing, agency, buzzer, carpet, cheapest_for, cheapest_text, delete_viewing,
  elm_street, enter_price, kitchen, make_offer, pets, report, set_price, to_call, toggle_mark,
}
import ./users { invited, signed_in }
import ./viewings

test "a landlord finds the cheapest offer, and nobody is listed until they save it"
    with scenarios, test_tabs {
  play(() => {
    Agency { ana, lou, id, .. } = after_pricing()
    tab = lou.open_tab("/apartments/{id}")
    expect tab.value("Visitors to win") == "1"
    expect [1, 2, 3, 4, 5, 6].map(wanted => cheapest_for(tab, wanted)) == [
      cheapest_text("$2,000", [pets], 1, "$300"),
      cheapest_text("$1,850", [pets], 2, "$2,100"),
      cheapest_text("$1,850", [pets, carpet], 3, "$4,500"),
      cheapest_text("$1,850", [kitchen, pets], 4, "$11,100"),
      cheapest_text("$1,850", [kitchen, pets, carpet], 5, "$13,500"),
      ["No offer of priced fixes wins 6 visitors. The most that one can win is 5."],
    ]
    expect tab.texts(css(".cheapest > p")) == ["Unpriced, but could win more visitors: {buzzer}"]
    expect cheapest_for(tab, 0) == ["Enter a whole number of visitors, from 1 up."]

    enter_price(tab, buzzer, once: "0")
    expect cheapest_for(tab, 4) == cheapest_text("$1,700", [buzzer, pets, carpet], 4, "$6,300")
    expect tab.count(css(".cheapest > p")) == 0
    for label in [kitchen, "Try this offer"] { tab.click(label) }
    expect tab.value("Rent") == "1700" and not tab.is_checked(kitchen)
    expect tab.is_visible("First-year cost: $6,300") and to_call(ana, id).is_empty()
    tab.click("Save this offer")
    expect to_call(ana, id) == ["Priya", "Tom", "Wen", "Eve"]
    expect not ana.open_tab("/apartments/{id}?tab=offer").is_visible("The cheapest offer")
  })
}

test "the cheapest offer follows prices and marks" with scenarios, test_tabs {
  play(() => {
    Agency { lou, id, .. } = after_pricing()
    tab = lou.open_tab("/apartments/{id}")
    toggle_mark(tab, pets)
    expect cheapest_for(tab, 2) == cheapest_text("$2,000", [kitchen], 2, "$9,000")
    toggle_mark(tab, pets)
    enter_price(tab, pets, monthly: "150")
    expect cheapest_for(tab, 1) == cheapest_text("$2,000", [pets], 1, "$1,800")
    enter_price(tab, kitchen, once: "1800")
    expect cheapest_for(tab, 1) == cheapest_text("$2,000", [kitchen], 2, "$1,800")
  })
}

test "the cheapest offer leaves out a final no, and follows the asking rent"
    with scenarios, test_tabs {
  play(() => {
    Agency { ana, lou, id, .. } = after_pricing()
    make_offer(lou, id, 1850, ["No pets"])
    tab = lou.open_tab("/apartments/{id}")
    calling = ana.open_tab("/apartments/{id}?tab=callbacks")
    enter_price(tab, pets, monthly: "30")
    wait(15s)
    for label in ["Final no from Wen", "Record the no"] { calling.click(label) }
    expect to_call(ana, id) == ["Priya"]
    wait(15s)
    expect cheapest_for(tab, 2) == cheapest_text("$1,900", [pets, carpet], 2, "$3,960")

    cheaper = Listing { ..elm_street, asking_rent: 1875 }
    _ = ana.send(Server.apartments.update(id, Edit.of(elm_street, cheaper)))
    wait(15s)
    expect cheapest_for(tab, 2) == cheapest_text("$1,875", [pets, carpet], 2, "$2,760")
  })
}

test "the cheapest offer uses a price whose objection is raised again" with scenarios, test_tabs {
  play(() => {
    Agency { ana, lou, id, .. } = after_pricing()
    tab = lou.open_tab("/apartments/{id}")
    enter_price(tab, buzzer, once: "80")
    delete_viewing(ana, id, 5)
    wait(15s)
    _ = ana.send(Server.viewings.log(id, report("Raj", 2000, ["broken buzzer"])))
    wait(15s)
    expect cheapest_for(tab, 1) == cheapest_text("$2,000", ["Fix “broken buzzer”"], 1, "$80")
  })
}

test "a new landlord's cheapest offer has no fixes" with scenarios, test_tabs {
  play(() => {
    (Agency { id, .. }, (max, max_id)) = (after_pricing(), invited("max"))
    signed_in("admin").send(Server.apartments.reassign(id, max_id))
    tab = max.open_tab("/apartments/{id}")
    expect tab.texts(css(".price")) == List.filled(4, "Set a price")
    expect cheapest_for(tab, 1) == cheapest_text("$1,850", ["No fixes"], 1, "$1,800")
  })
}

test "there's a cheapest offer with 16 fixes in play, but not with 17" with scenarios, test_tabs {
  set_time_limit(5m)
  play(() => {
    Agency { ana, lou, id, .. } = agency()
    for job in 1..=16 {
      for guest in 0..job {
        _ = ana.send(Server.viewings.log(id, report("Guest{job}x{guest}", 2000, ["Job {job}"])))
      }

      set_price(lou, id, "Job {job}", Price { once: 100 * job + 50 })
    }

    tab = lou.open_tab("/apartments/{id}")
    answer = cheapest_text("$2,000", ["Fix “Job 15”", "Fix “Job 16”"], 31, "$3,200")
    expect cheapest_for(tab, 31) == answer
    _ = ana.send(Server.viewings.log(id, report("Raj", 2000, ["Job 17"])))
    wait(15s)
    expect cheapest_for(tab, 31) == answer

    enter_price(tab, "Fix “Job 17”", once: "1")
    expect cheapest_for(tab, 31) == [
      "17 priced fixes could win someone, and the cheapest offer can only be found among 16. Mark some “Won't do” to see it.",
    ]
    toggle_mark(tab, "Fix “Job 17”")
    expect cheapest_for(tab, 31) == answer
  })
}
