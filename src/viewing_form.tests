// The form on which an agent logs or corrects a viewing. viewings.tests has the server's checks.
import sim
import test_tabs { BrowserTab, css, role }
import server/scenarios { TestClient, wait }
import ../share/matching { Needs, Objections, Terms }
import ../share/reports { Report }
import ./main { play }
import ./scenes {
  Agency, after_logging, after_one_visitor, after_two_viewings, after_viewings, agency,
  close_request, report, to_call,
}
import ./users { invited, sign_in_by_form }
import ./viewings

const field = "Anything else"
const limit_field = "The most they'd pay"
const pets_allowed = Terms { rent: 2000, fixes: ["No pets"] }

fn wen(objections: Objections) -> Report { report("Wen", 2000, objections) }

fn saved_objections(agent: TestClient, id: Str, number: Int) -> List<Text> {
  agent.send(Server.viewings.one(id, number)).report.needs.objections.map(it => Text(it)).sorted()
}

// ## Logging, correcting and deleting

test "a viewing is logged once, whatever the network does" with scenarios, test_tabs {
  play(() => {
    Agency { ana, id, .. } = after_viewings()
    tab = ana.open_tab("/apartments/{id}")
    tab.click("Log a viewing")
    tab.type("Name", "Kit")
    tab.type("Phone or email", "555-0100")
    tab.type("The most they'd pay", "1925")
    tab.click("No parking")
    tab.type("Anything else", "buzz")
    tab.click(role(:option, "Broken buzzer"))
    tab.type("Anything else", "Damp closet")
    tab.press("enter")
    tab.set_network(each(:ok, :lost_reply(1)))
    tab.click("Save viewing")
    wait(45s)
    expect ana.send(Server.viewings.list(id)).size == 6
    expect ana.send(Server.viewings.one(id, 6)).report
      == report("Kit", 1925, ["No parking", "Broken buzzer", "Damp closet"], day: "2027-03-01")
    expect tab.texts(css("tbody a")) == ["Kit", "Eve", "Omar", "Wen", "Tom", "Priya"]
    expect tab.texts(css("tbody td:nth-child(4)"))
      == ["$1,925", "$1,700", "$2,100", "$1,850", "$1,900", "$2,000"]
  })
}

test "each mistake in a viewing is explained" with scenarios, test_tabs {
  play(() => {
    Agency { ana, id, .. } = after_viewings()
    tab = ana.open_tab("/apartments/{id}/visitors/2")
    tab.type("Viewed on", "2027-03-09")
    tab.click("Save viewing")
    expect tab.texts(css(".field-error")) == ["That day hasn't come yet. Log a viewing after it."]
    tab.type("Viewed on", "2027-02-09")
    tab.type("Anything else", "x".repeat(61))
    tab.press("enter")
    tab.click("Save viewing")
    expect tab.has_text(css("form"), "Word each objection in up to 60 characters.")
  })
}

test "an agent is told which word of an objection names the visitor" with scenarios, test_tabs {
  play(() => {
    Agency { ana, id, .. } = after_viewings()
    tab = ana.open_tab("/apartments/{id}/visitors/2")
    tab.type("Anything else", "No room for Tom's piano")
    tab.click("Save viewing")
    expect tab.has_text(css("form"), "“tom” is in this visitor's name. Reword it.")
  })
}

test "an agent corrects a viewing, and then deletes it" with scenarios, test_tabs {
  play(() => {
    Agency { ana, id, .. } = after_viewings()
    tab = ana.open_tab("/apartments/{id}")
    tab.click("Eve")
    tab.click("Old carpet")
    tab.click("No washer")
    tab.click("Save viewing")
    expect tab.texts(css("tbody tr:first-child .tags .badge")) == ["Broken buzzer", "No washer"]
    tab.click("Eve")
    tab.click("Delete viewing")
    tab.click("Delete")
    expect tab.texts(css("tbody a")) == ["Omar", "Wen", "Tom", "Priya"]
  })
}

// ## Half-written viewings

fn fill_in(tab: BrowserTab) {
  tab.type("Name", "Kit")
  tab.type("Phone or email", "555-0199")
  tab.type("Private note", "Call after six.")
  tab.type("The most they'd pay", "1925")
  tab.type("Viewed on", "2027-02-27")
  tab.click("No parking")
  tab.type("Anything else", "Damp closet")
  tab.press("enter")
}

test "a half-written viewing with a typed objection outlasts a reload" with scenarios, test_tabs {
  play(() => {
    Agency { ana, id, .. } = agency()
    tab = ana.open_tab("/apartments/{id}/log")
    fill_in(tab)
    tab.reload()
    expect tab.value("Name") == "Kit"
      and tab.is_checked("No parking")
      and tab.is_visible("Damp closet")
  })
}

type Interruption = reload | link_and_back | closed_tab

test "all of a viewing is saved, whatever interrupts logging or correcting it"
    with scenarios, test_tabs {
  (screen, number) = each(("log", 6), ("visitors/3", 3))
  interruption = each(Interruption.reload, Interruption.link_and_back, Interruption.closed_tab)
  play(() => {
    Agency { ana, id, .. } = after_viewings()
    path: Text = "/apartments/{id}/{screen}"
    var tab = ana.open_tab(path)
    fill_in(tab)
    match interruption {
      :reload => tab.reload()
      :link_and_back => {
        tab.click("People")
        tab.back()
      }
      :closed_tab => {
        tab.close()
        tab = ana.open_tab(path)
      }
    }

    tab.click("Save viewing")
    expect ana.send(Server.viewings.one(id, number)).report == Report {
      ..report("Kit", 1925, ["No parking", "Damp closet"], day: "2027-02-27"),
      reach: "555-0199",
      note: "Call after six.",
    }
  })
}

test "a viewing doesn't come back after Save, Cancel or signing out" with scenarios, test_tabs {
  button = each("Save viewing", "Cancel", "Sign out")
  play(() => {
    Agency { ana, id, .. } = agency()
    tab = ana.open_tab("/apartments/{id}/log")
    fill_in(tab)
    if button == "Sign out" { tab.click("Account menu") }
    tab.click(button)
    if button == "Sign out" { sign_in_by_form(tab, "ana", "a-password") }
    tab.visit("/apartments/{id}/log")
    expect tab.value("Name") == "" and not tab.screen().contains("Kit")
  })
}

test "Cancel takes back a correction's removals, and a reload doesn't" with scenarios, test_tabs {
  play(() => {
    Agency { ana, id, .. } = after_logging([wen(["Old carpet", "Mold"])])
    tab = ana.open_tab("/apartments/{id}/visitors/1")
    for label in ["Old carpet", "Remove: Mold", "No pets", "Cancel"] { tab.click(label) }
    expect ana.send(Server.viewings.one(id, 1)).report == wen(["Old carpet", "Mold"])

    tab.click("Wen")
    expect tab.texts(css("label:has(:checked), .chip")) == ["Old carpet", "Mold ×"]
    for label in ["Old carpet", "Remove: Mold"] { tab.click(label) }
    tab.reload()
    expect tab.count(css("label:has(:checked), .chip")) == 0
    tab.click("Save viewing")
    expect saved_objections(ana, id, 1).is_empty()
  })
}

test "another tab lists the ticks in a half-written viewing" with scenarios, test_tabs {
  play(() => {
    Agency { ana, id, .. } = after_one_visitor(wen([]), pets_allowed)
    path: Text = "/apartments/{id}/{each("log", "visitors/1")}"
    ana.open_tab(path).click("Old carpet")
    wait(5s)
    expect ana.open_tab(path).screen().contains("Condition\nOld carpet\n[Continue here]")
  })
}

// ## Typing and picking
// A visitor's saved objections are just those that agents typed, ticked or picked, and didn't
// remove.

const raj = report("Raj", 2000, ["Cracked molding", "Noisy tenants upstairs"])
const all_raj_needs = Terms { rent: 2000, fixes: raj.needs.objections }

fn begin_logging(agent: TestClient, id: Str, name: Str, screen: Str = "log") -> BrowserTab {
  tab = agent.open_tab("/apartments/{id}/{screen}")
  tab.type("Name", name)
  tab.type("Phone or email", "555-0100")
  tab.type("The most they'd pay", "2000")
  tab
}

fn enter(tab: BrowserTab, text: Str) {
  tab.type(field, text)
  tab.press("enter")
}

test "Enter adds just what was typed, and nothing in an empty field" with scenarios, test_tabs {
  play(() => {
    Agency { ana, id, .. } = after_one_visitor(raj, all_raj_needs)
    tab = begin_logging(ana, id, "Kit")
    for text in ["Mold", "Ants"] { enter(tab, text) }
    tab.press("enter")
    expect tab.address() == "/apartments/{id}/log"
    tab.click("Save viewing")
    expect saved_objections(ana, id, 2) == ["Ants", "Mold"] and to_call(ana, id) == ["Raj"]
  })
}

test "typing a checklist's objection ticks it, and one that's removed again isn't saved"
    with scenarios, test_tabs {
  play(() => {
    Agency { ana, id, .. } = agency()
    tab = begin_logging(ana, id, "Kit")
    enter(tab, "No pets")
    expect tab.is_checked("No pets") and tab.count(css(".chip")) == 0
    enter(tab, "Damp")
    tab.click("Remove: Damp")

    tab.type(limit_field, "")
    tab.click("Save viewing")
    expect ana.send(Server.viewings.list(id)).is_empty()
    tab.type(limit_field, "1,900")
    tab.click("Save viewing")
    expect ana.send(Server.viewings.one(id, 1)).report.needs
      == Needs { limit: 1900, objections: ["No pets"] }
  })
}

test "a box can be ticked after its objection was typed in other capitals"
    with scenarios, test_tabs {
  (screen, number) = each(("log", 3), ("visitors/1", 1))
  play(() => {
    Agency { ana, id, .. } = after_two_viewings()
    tab = begin_logging(ana, id, "Kit", screen)
    enter(tab, "no pets")
    tab.click("No pets")
    expect tab.is_checked("No pets") and tab.texts(css(".chip")) == ["no pets ×"]
    tab.click("Save viewing")
    expect saved_objections(ana, id, number) == ["No pets"]
  })
}

test "an earlier objection is taken by a click, by the arrows, or by typing all of it"
    with scenarios, test_tabs {
  play(() => {
    Agency { ana, id, .. } = after_one_visitor(raj, all_raj_needs)
    di = begin_logging(ana, id, "Di")
    di.type(field, "crack")
    expect di.texts(role(:option)) == ["Cracked molding"]  // The row for what was typed is hidden.
    di.click(role(:option, "Cracked molding"))
    di.click("Save viewing")

    eli = begin_logging(ana, id, "Eli")
    eli.type(field, "crack")
    for key in ["down", "enter"] { eli.press(key) }
    eli.click("Save viewing")

    flo = begin_logging(ana, id, "Flo")
    enter(flo, "cracked MOLDING")
    flo.click("Save viewing")

    for number in 2..=4 {
      expect saved_objections(ana, id, number) == ["Cracked molding"]
    }

    expect to_call(ana, id) == ["Raj", "Di", "Eli", "Flo"]
  })
}

// The first five are each a part of one of Raj's objections.
const typings: List<Text> = ["Mold", "Ants", "Stairs", "s", "crack", "Low ceilings", " ", ""]

// What an agent may do after typing.
table Ending | needs_a_suggestion: Bool {
  enter      | false
  comma      | false
  leave      | false
  click      | true
  arrow      | true
  escape     | true
  hover      | true
  retype     | true
}

// Returns the objection that the agent meant, if any.
fn use_field(tab: BrowserTab, text: Str, ending: Ending) -> Text? {
  tab.click(field)
  if not text.is_empty() { tab.type(field, text) }

  offered = tab.texts(role(:option))
  match if offered.is_empty() and ending.needs_a_suggestion { Ending.enter } else { ending } {
    :enter => tab.press("enter")
    :comma => tab.press(",")
    :leave => tab.press("tab")
    :click => {
      tab.click(role(:option, offered[0]))
      return offered[0]
    }
    :arrow => {
      for key in ["down", "enter"] { tab.press(key) }
      return offered[0]
    }
    :escape => {
      for key in ["down", "escape", "enter"] { tab.press(key) }
    }
    :hover => {
      tab.hover(role(:option, offered[0]))
      tab.press("enter")
    }
    :retype => {
      tab.press("down")
      enter(tab, "Noisy")
      return "Noisy"
    }
  }

  if text.is_blank() { none } else { Text(text) }
}

test "a visitor gets just what was typed or picked, however the field is used"
    with scenarios, test_tabs {
  set_time_limit(5m)
  ending = Ending.all[each(0..Ending.all.size)]
  play(() => {
    Agency { ana, id, .. } = after_one_visitor(raj, all_raj_needs)
    for at, text in typings {
      tab = begin_logging(ana, id, "Guest{at}")
      var meant = Set<Text>()

      // The second time, there may be a chip with the same words.
      for _ in 0..2 {
        if use_field(tab, text, ending) is some(objection) { meant.add(objection) }
        for key in ["enter", "shift+enter"] { tab.press_in(field, key) }
      }

      expect tab.count(css(".chip")) == meant.size
      tab.click("Save viewing")
      expect saved_objections(ana, id, at + 2) == meant.keys().sorted()
      tab.close()
    }
  })
}

// ## Two agents at once

// Ana's tab and Bo's, each with Wen's viewing open.
fn open_both(ana: TestClient, id: Str) -> (BrowserTab, BrowserTab) {
  path: Text = "/apartments/{id}/visitors/1"
  (ana.open_tab(path), invited("bo", :agent).0.open_tab(path))
}

// The form only closes if it has saved with no question.
fn is_closed(tab: BrowserTab) -> Bool { not tab.address().contains("/visitors/") }

fn saves(tab: BrowserTab) -> Bool {
  wait(1s)  // A click is dropped just after someone else's change has moved its button.
  tab.click("Save viewing")
  is_closed(tab)
}

// `other` saves while this tab's save is on its way.
fn saves_just_after(tab: BrowserTab, other: BrowserTab) -> Bool {
  tab.set_network(:late_request(1500ms))
  _ = saves(tab)
  expect saves(other)
  wait(5s)
  tab.set_network(:ok)
  is_closed(tab)
}

test "a save keeps an objection that another agent added meanwhile" with scenarios, test_tabs {
  (theirs, is_reloaded) = (each("Mold", "Too small"), each(false, true))
  play(() => {
    Agency { ana, id, .. } = after_one_visitor(wen([]), pets_allowed)
    (anas, bos) = open_both(ana, id)
    anas.click("No pets")
    if theirs == "Mold" { enter(bos, theirs) } else { bos.click(theirs) }
    expect saves(bos)
    if is_reloaded { anas.reload() }
    expect saves(anas)
    expect saved_objections(ana, id, 1) == ["No pets", Text(theirs)].sorted()
      and to_call(ana, id).is_empty()
  })
}

test "both agents' changes to the objections stand, and only a clash of limits is asked about"
    with scenarios, test_tabs {
  (answer, limit) = each(("", 2000), ("Keep mine", 1900), ("Use theirs", 1750))
  is_race = each(false, true)
  play(() => {
    Agency { ana, id, .. } = after_one_visitor(wen(["Old carpet", "No parking"]), pets_allowed)
    (anas, bos) = open_both(ana, id)
    for label in ["No parking", "No pets"] { anas.click(label) }
    enter(anas, "damp")
    bos.click("Old carpet")
    enter(bos, "Damp")
    if answer != "" {
      anas.type(limit_field, "1900")
      bos.type(limit_field, "1750")
    }

    is_saved = if is_race { saves_just_after(anas, bos) } else { saves(bos) and saves(anas) }
    expect is_saved == (answer == "")
    if answer != "" {
      expect anas.count("Keep mine") == 1
      expect anas.has_text(css("form"), "This changed to “1750” while you were editing.")
      anas.click(answer)
      expect saves(anas)
    }

    expect saved_objections(ana, id, 1) == ["Damp", "No pets"]
    expect ana.send(Server.viewings.one(id, 1)).report.needs.limit == limit
  })
}

test "a save is stopped once for another agent's new limit, and then keeps both agents' changes"
    with scenarios, test_tabs {
  play(() => {
    Agency { ana, id, .. } = after_logging([wen(["Mold"])])
    (anas, bos) = open_both(ana, id)
    anas.type("Private note", "After six")
    bos.type(limit_field, "1800")
    bos.click("Remove: Mold")
    enter(bos, "Ants")
    expect saves(bos)

    expect not saves(anas) and anas.value(limit_field) == "1800"
    expect anas.has_text(css("form"), "This changed while you were editing.")
    expect saves(anas)
    expect ana.send(Server.viewings.one(id, 1)).report
      == Report { ..report("Wen", 1800, ["Ants"]), note: "After six" }
  })
}

test "an objection isn't added once another agent has closed the callback"
    with scenarios, test_tabs {
  play(() => {
    Agency { ana, id, .. } = after_one_visitor(wen([]), pets_allowed)
    tab = ana.open_tab("/apartments/{id}/visitors/1")
    tab.click("No pets")
    invited("bo", :agent).0.send(close_request(id, 1, :declined))
    expect not saves(tab) and tab.has_text(css("form"), "Their callback is closed.")
    expect saved_objections(ana, id, 1).is_empty()
  })
}

test "a change that an agent takes back doesn't undo another's" with scenarios, test_tabs {
  play(() => {
    Agency { ana, id, .. } = after_one_visitor(wen(["Old carpet"]), pets_allowed)
    (anas, bos) = open_both(ana, id)
    for label in ["No pets", "Old carpet", "Old carpet"] { anas.click(label) }
    for label in ["No pets", "Old carpet"] { bos.click(label) }
    expect saves(bos)
    wait(5s)
    anas.click("No pets")
    expect anas.is_checked("No pets") and not anas.is_checked("Old carpet")
    expect saves(anas) and saved_objections(ana, id, 1) == ["No pets"]
  })
}

test "an agent corrects an objection's capitals" with scenarios, test_tabs {
  play(() => {
    Agency { ana, id, .. } = after_one_visitor(wen(["damp"]), pets_allowed)
    tab = ana.open_tab("/apartments/{id}/visitors/1")
    tab.press_in(field, "backspace")
    enter(tab, "Damp")
    expect saves(tab) and saved_objections(ana, id, 1) == ["Damp"]
  })
}

const ticked_ones: List<Text> = ["No pets", "Too small"]
const typed_ones: List<Text> = ["Damp", "Mold"]

// `changes` has whether they want each objection that they've added or removed since they saved.
data Editor { tab: BrowserTab, changes: Map<Text, Bool> = Map() }

fn Editor.shows(self, objection: Str) -> Bool {
  if ticked_ones.has(objection) { return @tab.is_checked(objection) }
  @tab.texts(css(".chip")).has("{objection} ×")
}

fn Editor.toggle(edit self, objection: Str) {
  is_wanted = not @shows(objection)
  @changes[objection] = is_wanted
  if ticked_ones.has(objection) {
    @tab.press_in(objection, "space")
  } else if is_wanted {
    enter(@tab, objection)
  } else {
    @tab.press_in("Remove: {objection}", "enter")
  }
}

// What the objections should be once this agent's save has arrived.
fn Editor.apply(edit self, edit objections: List<Text>) {
  for changed, is_wanted in replace(edit @changes, Map()) {
    objections.retain(it => it != changed)
    if is_wanted { objections.push(changed) }
  }
}

type StepCount = Int where 5 <= it <= 20

test "each save changes just the objections that its agent changed" (steps: StepCount)
    with scenarios, test_tabs {
  set_time_limit(5m)
  play(() => {
    Agency { ana, id, .. } = after_one_visitor(wen(["No pets", "Damp"]), pets_allowed)
    (anas, bos) = open_both(ana, id)
    var editors = [Editor { tab: anas }, Editor { tab: bos }]
    var expected: List<Text> = ["Damp", "No pets"]
    for _ in 0..steps {
      at = Sim.below(2)
      (tab, objection) = (copy editors[at].tab, sim.one_of(ticked_ones + typed_ones))
      match Sim.below(7) {
        0..=3 => if not editors[at].changes.has(objection) { editors[at].toggle(objection) }
        4 => tab.reload()
        5 => {
          expect saves(tab)
          editors[at].apply(edit expected)
        }
        else => {
          expect saves_just_after(tab, editors[1 - at].tab)
          for saver in [1 - at, at] { editors[saver].apply(edit expected) }
        }
      }

      wait(5s)
      expect saved_objections(ana, id, 1) == expected.sorted()
      for editor in editors {
        if is_closed(editor.tab) { editor.tab.click("Wen") }
        for each_one in ticked_ones + typed_ones {
          expect editor.shows(each_one)
            == (editor.changes.get(each_one) else expected.has(each_one))
        }
      }
    }
  })
}
