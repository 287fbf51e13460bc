// A visitor's saved objections are just those that agents typed, ticked or picked, and didn't
// remove.
import sim
import test_tabs { BrowserTab, role }
import server/scenarios { TestClient }
import ../share/objections { Objection }
import ./apartments { Agency, agency }
import ./callbacks { to_call }
import ./main { play }
import ./offers { make_offer }
import ./viewings { report }

const field = "Anything else"

fn saved(agent: TestClient, id: Str, number: Int) -> List<Text> {
  agent.send(Server.viewings.one(id, number)).report.needs.objections.map(it => Text(it)).sorted()
}

// ## Typing and picking

// Raj is visitor 1, and Lou's offer fixes both of his objections.
fn after_raj() -> Agency {
  office = agency()
  raj = report("Raj", 2000, ["Cracked molding", "Noisy tenants upstairs"])
  _ = office.ana.send(Server.viewings.log(office.id, raj))
  make_offer(office.lou, office.id, 2000, raj.needs.objections)
  office
}

fn begin_logging(agent: TestClient, id: Str, name: Str) -> BrowserTab {
  tab = agent.open_tab("/apartments/{id}/log")
  tab.type("Name", name)
  tab.type("Phone or email", "555-0100")
  tab.type("The most they'd pay", "2000")
  tab
}

fn enter(tab: BrowserTab, text: Str) {
  tab.type(field, text)
  tab.press("enter")
}

test "Enter adds just what was typed, and nothing in an empty field" with scenarios, test_tabs {
  play(() => {
    Agency { ana, id, .. } = after_raj()
    tab = begin_logging(ana, id, "Kit")
    for text in ["Mold", "Ants"] { enter(tab, text) }
    tab.press("enter")
    expect tab.address() == "/apartments/{id}/log"
    tab.click("Save viewing")
    expect saved(ana, id, 2) == ["Ants", "Mold"] and to_call(ana, id) == ["Raj"]
  })
}

test "an earlier objection is taken by a click, by the arrows, or by typing all of it"
    with scenarios, test_tabs {
  play(() => {
    Agency { ana, id, .. } = after_raj()
    di = begin_logging(ana, id, "Di")
    di.type(field, "crack")
    di.click(role(:option, "Cracked molding"))
    di.click("Save viewing")

    eli = begin_logging(ana, id, "Eli")
    eli.type(field, "crack")
    for key in ["down", "enter"] { eli.press(key) }
    eli.click("Save viewing")

    flo = begin_logging(ana, id, "Flo")
    enter(flo, "cracked MOLDING")
    flo.click("Save viewing")

    for number in 2..=4 { expect saved(ana, id, number) == ["Cracked molding"] }
    expect to_call(ana, id) == ["Raj", "Di", "Eli", "Flo"]
  })
}

const earlier: List<Text> = ["Cracked molding", "Noisy tenants upstairs", "Damp closet"]

// The first five are each a part of an earlier objection.
const typings: List<Text> = ["Mold", "Ants", "Damp", "s", "crack", "Low ceilings", " ", ""]

// Does one thing in the field, and returns the objection that the agent meant by it, if any.
fn use_field(tab: BrowserTab) -> Text? {
  text = sim.one_of(typings)
  typed = if text.is_blank() { none } else { some(copy text) }
  tab.click(field)
  if not text.is_empty() { tab.type(field, text) }

  offered = tab.texts(role(:option))
  way = Sim.below(if offered.is_empty() { 3 } else { 8 })
  match way {
    0 => tab.press("enter")
    1 => tab.press(",")
    2 => tab.click("Name")
    3 => tab.click(role(:option, offered[0]))
    4 => {
      for key in ["down", "enter"] { tab.press(key) }
    }
    5 => {
      for key in ["down", "escape", "enter"] { tab.press(key) }
    }
    6 => {
      tab.hover(role(:option, offered[0]))
      tab.press("enter")
    }
    else => {
      tab.press("down")
      enter(tab, "Old pipes")
      return "Old pipes"
    }
  }

  if way is 3 | 4 { offered[0] } else { typed }
}

type Uses = Int where 1 <= it <= 6

test "a visitor gets just what was typed or picked, however the field is used" (uses: Uses)
    with scenarios, test_tabs {
  set_time_limit(5m)
  play(() => {
    Agency { ana, id, .. } = agency()
    _ = ana.send(Server.viewings.log(id, report("Raj", 2000, earlier.map(it => Objection(it)))))
    tab = begin_logging(ana, id, "Kit")
    var meant = Set<Text>()
    for _ in 0..uses {
      if use_field(tab) is some(objection) { meant.add(objection) }
      for _ in 0..Sim.below(3) { tab.press_in(field, "enter") }
    }

    tab.click("Save viewing")
    expect saved(ana, id, 2) == meant.keys().sorted()
  })
}
