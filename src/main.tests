// Scenes run the real main on a simulated network, disk and clock.
import test_tabs { css, role }
import server/scenarios { wait }
import ./scenes { cheapest_for, enter_price }
import ./users { invited, joined, signed_in }  // `joined` is here so that stet eval has it.

// Starts the server and runs a scene. Put any settings that the server needs here, as in "LIMIT=5".
pub fn play(scene: fn()) {
  settings: [Str] = [
    "ADMIN_EMAIL=admin@example.com",
    "ADMIN_PASSWORD=a-password",
    "SMTP={scenarios.mail_relay_address("smtp")}",
    "MAIL_FROM=app@example.com",
    "SITE_URL=https://app.example",
  ]

  scenarios.run(main, settings: settings, scene)
}

test "the example in README.md gives its figures" with scenarios, test_tabs {
  play(() => {
    (office, (lou, _)) = (signed_in("admin").open_tab("/"), invited("lou"))
    office.click("Add an apartment")
    office.type("Address", "12 Elm Street")
    office.type("Asking rent", "2000")
    office.type("Landlord", "lou")
    office.click(role(:option))
    office.click("Add apartment")
    visitors: List<(Text, Text, Text, List<Text>)> = [
      ("Priya", "555-0101", "2000", ["No pets"]),
      ("Tom", "555-0102", "1900", ["No pets", "Old carpet"]),
      ("Wen", "555-0103", "1850", []),
    ]
    for (name, phone, limit, boxes) in visitors {
      office.click("Log a viewing")
      office.type("Name", name)
      office.type("Phone or email", phone)
      office.type("The most they'd pay", limit)
      for box in boxes { office.click(box) }
      office.click("Save viewing")
    }

    home = lou.open_tab("/")
    home.click("12 Elm Street")
    expect home.is_visible("0 of 3 visitors would have no objection left")
    enter_price(home, "Allow pets", monthly: "25")
    enter_price(home, "Replace the carpet", once: "2400")
    expect cheapest_for(home, 2)
      == ["$1,850 a month · Allow pets", "Wins back 2, and costs $2,100 in the first year."]
    home.click("Try this offer")
    expect home.is_visible("2 of 3 visitors would have no objection left")
    expect home.has_text(css(".banner"), "$1,800 in rent and $300 in fixes")
    home.click("Save this offer")

    office.visit("/callbacks")
    expect office.texts(css(".waiting strong")) == ["Priya", "Wen"]
    for label in ["Signed by Priya", "Record the lease"] { office.click(label) }
    expect office.has_text(css(".empty"), "nobody to call")
    wait(15s)
    expect home.texts(css(".alert strong, .alert p"))
      == ["Leased to visitor 1 on Mar 1, 2027", "$1,850 a month · Allow pets"]
  })
}
