// What the tests share: scenes to start from, calls to the server, and steps on a landlord's
// screen. This file has no tests.
import calls { Edit, ExportCall, Seen }
import test_tabs { BrowserTab, css }
import time
import server/scenarios { TestClient }
import ../share/fingerprints { fingerprint }
import ../share/matching { Needs, Objections, Terms }
import ../share/objections { Objection }
import ../share/pricing { Price }
import ../share/reports { Correction, Report }
import ./apartments { Listing }
import ./callbacks { Outcome }
import ./offers
import ./outcomes
import ./overviews
import ./prices
import ./users { invited }
import ./viewings

// ## Scenes to start from

// Ana is an agent. Lou is the landlord of the apartment `id`, which asks $2,000.
pub data Agency { ana: TestClient, lou: TestClient, lou_id: Text, id: Text }

pub const elm_street = Listing {
  address: "12 Elm Street",
  description: "Two bedrooms",
  asking_rent: 2000,
}

pub fn agency() -> Agency {
  ((ana, _), (lou, lou_id)) = (invited("ana", :agent), invited("lou"))
  id = ana.send(Server.apartments.add(elm_street, lou_id))
  Agency { ana, lou, lou_id, id }
}

// Ana has logged these visitors, who are numbered from 1.
pub fn after_logging(visitors: [Report]) -> Agency {
  office = agency()
  log_all(office.ana, office.id, visitors)
  office
}

// Ana has logged one visitor, and Lou has then saved his first offer.
pub fn after_one_visitor(visitor: Report, offered: Terms) -> Agency {
  office = after_logging([visitor])
  make_offer(office.lou, office.id, offered.rent, offered.fixes)
  office
}

pub fn after_two_viewings() -> Agency {
  after_logging([report("Priya", 1900, []), report("Tom", 1850, [])])
}

pub fn after_viewings() -> Agency {
  after_logging([
    report("Priya", 2000, ["No pets"]),
    report("Tom", 1900, ["No pets", "Old carpet"]),
    report("Wen", 1850, []),
    report("Omar", 2100, ["Too small", "No pets"]),
    report("Eve", 1700, ["Broken buzzer", "Old carpet"]),
  ])
}

// Lou's first offer wins back Priya, Tom and Wen, who are visitors 1 to 3.
pub fn after_offer() -> Agency {
  office = after_viewings()
  make_offer(office.lou, office.id, 1850, ["No pets", "Old carpet"])
  office
}

pub const lous_prices: List<(Objection, Price)> = [
  ("Dated kitchen", Price { once: 9000 }),
  ("No pets", Price { monthly: 25 }),
  ("Old carpet", Price { once: 2400 }),
]

// Kit and Jo are visitors 6 and 7. Lou has priced every fix but the buzzer.
pub fn after_pricing() -> Agency {
  office = after_viewings()
  later = [report("Kit", 2000, ["Dated kitchen"]), report("Jo", 2050, ["Dated kitchen"])]
  log_all(office.ana, office.id, later)
  for (fix, price) in lous_prices { set_price(office.lou, office.id, fix, price) }
  office
}

// ## Calls to the server
// A helper whose name ends in `request` only makes the call, for the test to send.

pub fn report(name: Str, limit: Int, objections: Objections, day: Str = "2027-02-26") -> Report {
  Report {
    name,
    reach: "555-0100",
    note: "",
    viewed_on: time.Date.parse(day) else panic("that isn't a date"),
    needs: Needs { limit, objections },
  }
}

// What the form sends if it showed `was`, and an agent made that `now`.
pub fn correction(was: Report, now: Report) -> Edit<Correction> {
  var made = now.uncorrected()
  made.needs.added_objections = now.needs.objections.filter(it => not was.needs.objections.has(it))
  made.needs.removed_objections =
    was.needs.objections.filter(it => not now.needs.objections.has(it))
  Edit.of(was.uncorrected(), made)
}

pub fn log_all(agent: TestClient, id: Str, visitors: [Report]) {
  for visitor in visitors { _ = agent.send(Server.viewings.log(id, visitor)) }
}

pub fn delete_viewing(agent: TestClient, id: Str, number: Int) {
  agent.send(Server.viewings.delete(id, Seen.of(agent.send(Server.viewings.one(id, number)))))
}

// Deletes the apartment as `viewer` now sees it.
pub fn delete_request(viewer: TestClient, id: Str) -> calls.ExportCall<()> {
  Server.apartments.delete(id, Seen.of(fingerprint(viewer.send(Server.overviews.one(id)))))
}

// Saves an offer from a screen that's up to date.
pub fn make_offer(landlord: TestClient, id: Str, rent: Int, fixes: List<Objection>) {
  landlord.send(Server.offers.save(id, Seen.of(revision(landlord, id)), Terms { rent, fixes }))
}

pub fn revision(user: TestClient, id: Str) -> Int {
  user.send(Server.overviews.one(id)).offer.revision
}

// The names on the apartment's callback list.
pub fn to_call(agent: TestClient, id: Str) -> List<Text> {
  agent.send(Server.callbacks.for_apartment(id)).waiting.map(entry => Text(entry.report.name))
}

pub fn close_request(id: Str, number: Int, outcome: Outcome, revision: Int = 1) -> ExportCall<()> {
  Server.outcomes.close(id, number, Seen.of(revision), outcome)
}

pub const wont_do = Price { wont_do: true }

// Sets a price from a screen that's up to date.
pub fn price_request(
  landlord: TestClient,
  id: Str,
  fix: Objection,
  price: Price,
) -> ExportCall<Price> {
  saved = landlord.send(Server.prices.list(id)).for_fix(fix)
  Server.prices.set(id, fix, Edit.of(saved, price))
}

pub fn set_price(landlord: TestClient, id: Str, fix: Objection, price: Price) {
  _ = landlord.send(price_request(landlord, id, fix, price))
}

pub fn saved_prices(landlord: TestClient, id: Str) -> List<(Objection, Price)> {
  landlord.send(Server.prices.list(id)).by_fix
}

// ## Steps on a landlord's screen

pub const pets = "Allow pets"
pub const carpet = "Replace the carpet"
pub const kitchen = "Update the kitchen"
pub const buzzer = "Fix “Broken buzzer”"

pub fn open_price(tab: BrowserTab, fix_name: Str) {
  tab.click(css(".price[aria-label$='{fix_name}']"))
}

pub fn enter_price(tab: BrowserTab, fix_name: Str, once: Str = "", monthly: Str = "") {
  open_price(tab, fix_name)
  tab.type("One-off cost", once)
  tab.type("Monthly cost", monthly)
  tab.click("Save")
}

pub fn toggle_mark(tab: BrowserTab, fix_name: Str) {
  open_price(tab, fix_name)
  tab.click(css("dialog [type=checkbox]"))
  tab.click("Save")
}

// What the screen says of the cheapest offer that wins this many visitors.
pub fn cheapest_for(tab: BrowserTab, wanted: Int) -> List<Text> {
  tab.type("Visitors to win", "{wanted}")
  tab.texts(css(".cheapest [role=status] p"))
}

// What `cheapest_for` reads, for an offer of this rent and these fixes.
pub fn cheapest_text(rent: Str, fixes: [Str], won: Int, cost: Str) -> List<Text> {
  ["{rent} a month · {fixes.join(" · ")}", "Wins back {won}, and costs {cost} in the first year."]
}
