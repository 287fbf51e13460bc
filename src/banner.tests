// The banner with the landlord's count never gets in the way of their controls, in a window of any
// size. These tests run in Chromium.
import test_tabs { BoundingBox, BrowserTab, css, role }
import server/scenarios { wait }
import ../share/matching { Objections }
import ../share/objections { Objection }
import ./apartments
import ./main { play }
import ./scenes {
  Agency, after_logging, agency, close_request, elm_street, make_offer, report, revision,
}
import ./viewings

fn after_pet_owners(count: Int) -> Agency {
  after_logging(List.filled_by(count, number => report("Guest{number}", 2000, ["No pets"])))
}

// Scrolls a control down to the foot of the window, which is as far as it gets from the banner, and
// says whether it shows there. Of a tall one, a finger's height is enough.
fn can_reach(tab: BrowserTab, control: fn() -> BoundingBox, width: Int, height: Int) -> Bool {
  nav = tab.bounding_box(css(".shell nav"))
  foot = if nav.y > F64(height) / 2.0 { nav.y } else { F64(height) }
  distance = control().y + control().height + 2.0 - foot
  if distance.abs() >= 1.0 { tab.scroll_by(css("html"), 0.0, distance) }

  var box = control()
  if box.height > 44.0 {
    box = BoundingBox { ..box, y: box.y + box.height - 44.0, height: 44.0 }
  }

  box.x >= 0.0
    and box.x + box.width <= F64(width)
    and box.y >= 0.0
    and box.y + box.height <= foot
    and not tab.bounding_boxes(css(".shell > header, .banner")).any(cover => cover.overlaps(box))
}

test "a landlord makes an offer on a phone that's held sideways" with scenarios, test_tabs {
  set_time_limit(5m)
  count = each(26, 200)
  play(() => {
    Agency { lou, id, .. } = after_pet_owners(count)
    for done, (width, height) in [(750, 340), (667, 331), (320, 320)] {
      tab = lou.open_tab("/apartments/{id}")
      tab.resize(width, height)
      tab.type("Rent", "{1900 + done}")
      for label in ["Rent", "Allow pets", "Visitors to win", "Save this offer"] {
        expect can_reach(tab, () => tab.bounding_box(label), width, height)
        tab.click(label)
      }

      expect revision(lou, id) == done + 1
      tab.close()
    }
  })
}

test "the count stays in view as a landlord scrolls, in a window from 500 pixels tall"
    with scenarios, test_tabs {
  set_time_limit(5m)
  play(() => {
    Agency { lou, id, .. } = after_pet_owners(26)
    tab = lou.open_tab("/apartments/{id}")
    for height in [800, 500, 499] {
      tab.resize(390, height)
      tab.scroll_by(css("html"), 0.0, 100_000.0)
      expect (tab.bounding_box(css(".count")).y > 0.0) == (height >= 500)
    }
  })
}

// The widths and heights are on each side of where the layout changes.
test "a landlord can reach every control, in any window, with the banner at its tallest"
    with scenarios, test_tabs {
  set_time_limit(5m)
  width = each(320, 640, 641, 1056, 1057)
  play(() => {
    Agency { ana, lou, lou_id, id } = after_pet_owners(34)
    jobs = List.filled_by(6, job => Objection("{job} {"long job ".repeat(6)}end"))
    _ = ana.send(Server.viewings.log(id, report("Raj", 1900, Objections(jobs))))
    _ = ana.send(Server.apartments.add(elm_street, lou_id))
    make_offer(lou, id, 1900, jobs + ["No pets"])
    ana.send(close_request(id, 1, :declined))

    tab = lou.open_tab("/apartments/{id}")
    controls = css("main :is(a, button, input)")
    for height in [320, 499, 500] {
      tab.resize(width, height)
      for at in 0..tab.bounding_boxes(controls).size {
        expect can_reach(tab, () => tab.bounding_boxes(controls)[at], width, height)
      }

      tab.press_in("Set a price: Allow pets", "enter")
      tab.click("Cancel")
      tab.press_in("Copy prices from…", "enter")
      tab.click(role(:menuitem))
      wait(20s)  // so that its toast has gone
    }
  })
}

test "the banner leaves room for the cheapest offer, however many visitors there are"
    with scenarios, test_tabs {
  set_time_limit(5m)
  play(() => {
    Agency { ana, lou, id, .. } = agency()
    var logged = 0
    for count in [7, 35, 36, 200] {
      for number in logged..count {
        issues: List<Objection> = if number % 3 == 0 { [] } else { ["Job {number}"] }
        _ = ana.send(Server.viewings.log(id, report("Guest{number}", 1900 + number, issues)))
      }

      logged = count
      tab = lou.open_tab("/apartments/{id}")
      tab.resize(1280, 800)
      expect tab.bounding_box(css(".banner")).height < 300.0

      // This wins everyone, so the banner has a long list of unpriced fixes too.
      tab.click(css(".suggestions button:last-child"))
      tab.scroll_by(css("html"), 0.0, -100_000.0)
      expect tab.count(css(".window.lit")) == count
      banner = tab.bounding_box(css(".banner"))
      cheapest = tab.bounding_box(css(".cheapest [role=status]"))
      expect banner.y >= 0.0 and banner.height < 300.0 and cheapest.y + cheapest.height <= 800.0

      // Every window is inside the banner, and they only shrink when they have to.
      for window in tab.bounding_boxes(css(".window")) {
        expect banner.y < window.y and window.y + window.height < banner.y + banner.height
        expect (window.width.round() == 22.0) == (count <= 35)
      }

      tab.close()
    }
  })
}
