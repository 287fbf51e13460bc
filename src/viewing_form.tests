// A visitor's saved objections are just those that agents typed, ticked or picked, and didn't
// remove.
import test_tabs { BrowserTab, css, role }
import server/scenarios { TestClient }
import ./apartments { Agency, agency }
import ./callbacks { to_call }
import ./main { play }
import ./offers { make_offer }
import ./viewings { report }

const field = "Anything else"

fn saved(agent: TestClient, id: Str, number: Int) -> List<Text> {
  agent.send(Server.viewings.one(id, number)).report.needs.objections.map(it => Text(it)).sorted()
}

// ## Typing and picking

// Raj is visitor 1, and Lou's offer fixes both of his objections.
fn after_raj() -> Agency {
  office = agency()
  raj = report("Raj", 2000, ["Cracked molding", "Noisy tenants upstairs"])
  _ = office.ana.send(Server.viewings.log(office.id, raj))
  make_offer(office.lou, office.id, 2000, raj.needs.objections)
  office
}

fn begin_logging(agent: TestClient, id: Str, name: Str) -> BrowserTab {
  tab = agent.open_tab("/apartments/{id}/log")
  tab.type("Name", name)
  tab.type("Phone or email", "555-0100")
  tab.type("The most they'd pay", "2000")
  tab
}

fn enter(tab: BrowserTab, text: Str) {
  tab.type(field, text)
  tab.press("enter")
}

test "Enter adds just what was typed, and nothing in an empty field" with scenarios, test_tabs {
  play(() => {
    Agency { ana, id, .. } = after_raj()
    tab = begin_logging(ana, id, "Kit")
    for text in ["Mold", "Ants"] { enter(tab, text) }
    tab.press("enter")
    expect tab.address() == "/apartments/{id}/log"
    tab.click("Save viewing")
    expect saved(ana, id, 2) == ["Ants", "Mold"] and to_call(ana, id) == ["Raj"]
  })
}

test "an earlier objection is taken by a click, by the arrows, or by typing all of it"
    with scenarios, test_tabs {
  play(() => {
    Agency { ana, id, .. } = after_raj()
    di = begin_logging(ana, id, "Di")
    di.type(field, "crack")
    di.click(role(:option, "Cracked molding"))
    di.click("Save viewing")

    eli = begin_logging(ana, id, "Eli")
    eli.type(field, "crack")
    for key in ["down", "enter"] { eli.press(key) }
    eli.click("Save viewing")

    flo = begin_logging(ana, id, "Flo")
    enter(flo, "cracked MOLDING")
    flo.click("Save viewing")

    for number in 2..=4 { expect saved(ana, id, number) == ["Cracked molding"] }
    expect to_call(ana, id) == ["Raj", "Di", "Eli", "Flo"]
  })
}

// The first five are each a part of one of Raj's objections.
const typings: List<Text> = ["Mold", "Ants", "Stairs", "s", "crack", "Low ceilings", " ", ""]

// What an agent may do after typing. The last five need a suggestion.
type Ending = enter | comma | leave | click | arrow | escape | hover | retype

// Returns the objection that the agent meant, if any.
fn use_field(tab: BrowserTab, text: Str, ending: Ending) -> Text? {
  tab.click(field)
  if not text.is_empty() { tab.type(field, text) }

  offered = tab.texts(role(:option))
  match if offered.is_empty() and Int(ending) > 2 { Ending.enter } else { ending } {
    :enter => tab.press("enter")
    :comma => tab.press(",")
    :leave => tab.press("tab")
    :click => {
      tab.click(role(:option, offered[0]))
      return offered[0]
    }
    :arrow => {
      for key in ["down", "enter"] { tab.press(key) }
      return offered[0]
    }
    :escape => {
      for key in ["down", "escape", "enter"] { tab.press(key) }
    }
    :hover => {
      tab.hover(role(:option, offered[0]))
      tab.press("enter")
    }
    :retype => {
      tab.press("down")
      enter(tab, "Noisy")
      return "Noisy"
    }
  }

  if text.is_blank() { none } else { Text(text) }
}

test "a visitor gets just what was typed or picked, however the field is used"
    with scenarios, test_tabs {
  set_time_limit(5m)
  ending = Ending.all[each(0..Ending.all.size)]
  play(() => {
    Agency { ana, id, .. } = after_raj()
    for at, text in typings {
      tab = begin_logging(ana, id, "Guest{at}")
      var meant = Set<Text>()

      // The second time, there may be a chip with the same words.
      for _ in 0..2 {
        if use_field(tab, text, ending) is some(objection) { meant.add(objection) }
        for key in ["enter", "shift+enter"] { tab.press_in(field, key) }
      }

      expect tab.count(css(".chip")) == meant.size
      tab.click("Save viewing")
      expect saved(ana, id, at + 2) == meant.keys().sorted()
      tab.close()
    }
  })
}
