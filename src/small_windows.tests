// What the screens are like in a small window. These tests run in Chromium.
import test_tabs { BoundingBox, BrowserTab, css, role }
import server/scenarios { wait }
import ../share/matching { Objections }
import ../share/objections { Objection }
import ./apartments
import ./main { play }
import ./rows { Description }
import ./scenes {
  Agency, after_logging, close_request, elm_street, make_offer, pets, report, revision, tower_road,
}
import ./viewings

fn after_pet_owners(count: Int) -> Agency {
  after_logging(List.filled_by(count, number => report("Guest{number}", 2000, ["No pets"])))
}

// Scrolls a control down to the foot of the window, which is as far as it gets from the banner, and
// says whether it shows there. Of a tall one, a finger's height is enough.
fn can_reach(tab: BrowserTab, control: fn() -> BoundingBox, width: Int, height: Int) -> Bool {
  nav = tab.bounding_box(css(".shell nav"))
  foot = if nav.y > F64(height) / 2.0 { nav.y } else { F64(height) }
  distance = control().y + control().height + 2.0 - foot
  if distance.abs() >= 1.0 { tab.scroll_by(css("html"), 0.0, distance) }

  var box = control()
  if box.height > 44.0 {
    box = BoundingBox { ..box, y: box.y + box.height - 44.0, height: 44.0 }
  }

  box.x >= 0.0
    and box.x + box.width <= F64(width)
    and box.y >= 0.0
    and box.y + box.height <= foot
    and not tab.bounding_boxes(css(".shell > header, .night")).any(cover => cover.overlaps(box))
}

test "a landlord makes an offer on a phone that's held sideways" with scenarios, test_tabs {
  set_time_limit(5m)
  count = each(26, 200)
  play(() => {
    Agency { lou, id, .. } = after_pet_owners(count)
    for done, (width, height) in [(750, 340), (667, 331), (320, 320)] {
      tab = lou.open_tab("/apartments/{id}")
      tab.resize(width, height)
      tab.type("Rent", "{1900 + done}")
      for label in ["Rent", "Allow pets", "Visitors to win", "Save this offer"] {
        expect can_reach(tab, () => tab.bounding_box(label), width, height)
        tab.click(label)
      }

      expect revision(lou, id) == done + 1
      tab.close()
    }
  })
}

test "the count stays in view as a landlord scrolls, in a window from 500 pixels tall"
    with scenarios, test_tabs {
  set_time_limit(5m)
  play(() => {
    Agency { lou, id, .. } = after_pet_owners(26)
    tab = lou.open_tab("/apartments/{id}")
    for height in [800, 500, 499] {
      tab.resize(390, height)
      tab.scroll_by(css("html"), 0.0, 100_000.0)
      expect (tab.bounding_box(css(".count")).y > 0.0) == (height >= 500)
    }
  })
}

// The widths and heights are on each side of where the layout changes.
test "a landlord can reach every control, in any window, with the banner at its tallest"
    with scenarios, test_tabs {
  set_time_limit(5m)
  width = each(320, 640, 641, 1056, 1057)
  play(() => {
    Agency { ana, lou, lou_id, id } = after_pet_owners(34)
    jobs = List.filled_by(6, job => Objection("{job} {"long job ".repeat(6)}end"))
    _ = ana.send(Server.viewings.log(id, report("Raj", 1900, Objections(jobs))))
    _ = ana.send(Server.apartments.add(elm_street, lou_id))
    make_offer(lou, id, 1900, jobs + ["No pets"])
    ana.send(close_request(id, 1, :declined))

    tab = lou.open_tab("/apartments/{id}")
    controls = css("main :is(a, button, input)")
    for height in [320, 499, 500] {
      tab.resize(width, height)
      for at in 0..tab.bounding_boxes(controls).size {
        expect can_reach(tab, () => tab.bounding_boxes(controls)[at], width, height)
      }

      tab.press_in("Set a price: Allow pets", "enter")
      tab.click("Cancel")
      tab.press_in("Copy prices from…", "enter")
      tab.click(role(:menuitem))
      wait(20s)  // so that its toast has gone
    }
  })
}

test "wherever apartments are listed, each has its whole description, and fits a phone"
    with scenarios, test_tabs {
  set_time_limit(5m)
  width = each(320, 390)
  play(() => {
    descriptions = [
      "Apt 1",
      "W".repeat(200),
      "",
      "{"Sunny room, ".repeat(16)}<b>3</b>",
      " ",
      "Apt 6",
    ]
    (ana, max, ids) = tower_road(descriptions.map(it => Description(it)))
    named = descriptions.map(it => Text("7 Tower Road {it}".trim()))
    for (user, path, rows, expected) in [
      (copy max, "/", ".card hgroup", named.reversed()),
      (copy ana, "/", ".card hgroup", named.reversed()),
      (copy ana, "/callbacks", "article hgroup", named.filter(it => it != named[5])),
      (copy max, "/apartments/{ids[5]}", "[role=menuitem]", named[..5].reversed()),
    ] {
      tab = user.open_tab(path)
      tab.resize(width, 700)
      if rows == "[role=menuitem]" { tab.click("Copy prices from…") }
      expect tab.texts(css(rows)).map(row => Text(row.cut_text(" Asking").0)) == expected
      expect not tab.overflows_horizontally(css("html, {rows}, {rows} .description"))
      for box in tab.bounding_boxes(css(rows)) {
        expect box.x >= 0.0 and box.x + box.width <= F64(width)
      }

      tab.visit("/apartments/{ids[1]}")
      expect not tab.overflows_horizontally(css("html"))
      tab.close()
    }
  })
}
