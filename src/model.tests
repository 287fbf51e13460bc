// Takes generated steps on the real server and on a plain model of its rules, and compares them
// after each. The model uses none of the app's functions, so that it doesn't share their mistakes.
import calls { Edit, Seen }
import sim
import server/scenarios { TestClient, kill, start }
import ../share/matching { Terms }
import ../share/objections { Objection }
import ../share/pricing { Price }
import ../share/reports { Report }
import ./apartments
import ./callbacks { Outcome }
import ./copying
import ./main { play }
import ./offers
import ./outcomes
import ./overviews { Overview }
import ./prices
import ./scenes { close_request, correction, elm_street, report }
import ./users { invited, signed_in }
import ./viewings

// ## The model

// A visitor's limit and objections, or an offer's rent and fixes.
data Stance { rent: Int, issues: List<Objection> }

data Answer { outcome: Outcome, offer: Stance }

data Guest {
  number: Int,
  name: Text,
  wants: Stance,
  answer: Answer? = none,
  was_missed: Bool = false,
}

data Account { client: TestClient, id: Text }

// Each change of landlord swaps `landlord` with `outsider`.
data Flat {
  id: Text,
  landlord: Account,
  outsider: Account,
  guests: List<Guest> = [],
  ever_logged: Int = 0,
  offer: Stance? = none,
  revision: Int = 0,
  has_notice: Bool = false,
  prices: Map<Objection, Price> = Map(),
}

fn Guest.has_signed(self) -> Bool { @answer?.outcome is some(:signed) }
fn Flat.is_vacant(self) -> Bool { not @guests.any(guest => guest.has_signed()) }

fn Flat.lists(self, guest: Guest) -> Bool {
  offer = @offer else return false
  @is_vacant()
    and guest.answer is none
    and offer.rent <= guest.wants.rent
    and guest.wants.issues.all(issue => offer.issues.has(issue))
}

fn Flat.may_fix(self, issue: Objection) -> Bool {
  issue == "No pets"
    or (@offer is some(offer) and offer.issues.has(issue))
    or @guests.any(guest => guest.wants.issues.has(issue))
}

fn Flat.price(self, issue: Objection) -> Price { @prices.get(issue) else Price {} }

// ## Steps

// With so few values, an offer often just meets a visitor's needs, or just misses them.
fn any_stance() -> Stance {
  choices: List<List<Objection>> = [[], ["Damp"], ["No pets"], ["Damp", "No pets"]]
  Stance { rent: sim.one_of([1899, 1900]), issues: sim.one_of(choices) }
}

fn Stance.terms(self) -> Terms { Terms { rent: @rent, fixes: @issues } }

fn Guest.report(self) -> Report {
  Report { ..report(@name, @wants.rent, @wants.issues), reach: "555-{@number}", note: "On {@name}" }
}

// A refusal has to be the handler's own, and not the 500 of a broken rule.
fn attempt<T: Owned>(client: TestClient, call: calls.ExportCall<T>, is_allowed: Bool) -> Bool {
  status = client.post_call(call).status()
  expect if is_allowed { status == 200 } else { 400 <= status < 500 }
  is_allowed
}

fn Flat.log(edit self, agent: TestClient) {
  number = @ever_logged + 1
  guest = Guest { number, name: "Guest {number} of {@id}", wants: any_stance() }
  if attempt(agent, Server.viewings.log(@id, guest.report()), @is_vacant()) {
    @ever_logged = number
    @guests.push(guest)
  }
}

// One time in four, the screen is a revision behind.
fn Flat.any_seen_revision(self) -> Int { @revision - sim.one_of([0, 0, 0, 1]) }

fn Flat.set_offer(edit self, offer: Stance?) {
  seen = @any_seen_revision()
  call = if offer is some(Stance { rent, issues }) {
    Server.offers.save(@id, Seen.of(seen), Terms { rent, fixes: issues.reversed() + issues })
  } else {
    Server.offers.withdraw(@id, Seen.of(seen))
  }

  is_made_up = offer is some(stance) and stance.issues.any(issue => not @may_fix(issue))
  is_marked = offer is some(stance) and stance.issues.any(issue => @price(issue).wont_do)
  is_allowed = @is_vacant() and seen == @revision and not is_made_up and not is_marked
  if attempt(@landlord.client, call, is_allowed) and offer != @offer { @revise(offer) }
}

fn Flat.revise(edit self, offer: Stance?) {
  @offer = offer
  @revision += 1
  @has_notice = false
  for edit guest in @guests { guest.was_missed = false }
}

fn any_price() -> Price {
  sim.one_of([Price {}, Price { once: 0 }, Price { monthly: 25 }, Price { once: 0, wont_do: true }])
}

fn Flat.set_price(edit self) {
  issue: Objection = sim.one_of(["Damp", "No pets"])
  (seen, price) = (sim.one_of([@price(issue), @price(issue), any_price()]), any_price())
  is_offered = @offer is some(offer) and offer.issues.has(issue)
  is_allowed = @is_vacant()
    and @may_fix(issue)
    and seen == @price(issue)
    and not (price.wont_do and is_offered)
  if attempt(@landlord.client, Server.prices.set(@id, issue, Edit.of(seen, price)), is_allowed) {
    @prices[issue] = price
  }
}

fn Flat.copy_prices(edit self, source: Flat) {
  caller = sim.one_of([@landlord, @landlord, source.landlord, @outsider])
  is_allowed = caller.id == @landlord.id and caller.id == source.landlord.id and @is_vacant()
  if not attempt(caller.client, Server.copying.copy_prices(@id, source.id), is_allowed) { return }
  for issue, price in source.prices {
    if @may_fix(issue) and @price(issue) == Price {} {
      is_offered = @offer is some(offer) and offer.issues.has(issue)
      @prices[issue] = Price { ..price, wont_do: price.wont_do and not is_offered }
    }
  }
}

fn Flat.withdraw_for_agency(edit self, staff: TestClient, is_admin: Bool) {
  seen = @any_seen_revision()
  is_allowed = is_admin and @is_vacant() and seen == @revision
  if attempt(staff, Server.offers.withdraw(@id, Seen.of(seen)), is_allowed) and @offer is not none {
    @revise(none)
    @has_notice = true
  }
}

fn Flat.reassign(edit self, staff: TestClient, is_admin: Bool) {
  chosen = sim.one_of([@landlord, @outsider, @outsider])
  call = Server.apartments.reassign(@id, chosen.id)
  if attempt(staff, call, is_admin and @offer is none) and chosen.id != @landlord.id {
    @outsider = replace(edit @landlord, chosen)
    @prices.clear()
    if @has_notice { @revise(none) }
  }
}

fn Flat.close(edit self, agent: TestClient, at: Int) {
  (outcome, seen) = (sim.one_of(Outcome.all), @any_seen_revision())
  call = close_request(@id, @guests[at].number, outcome, seen)
  if attempt(agent, call, @lists(@guests[at]) and seen == @revision) {
    @guests[at].answer = @offer.map(offer => Answer { outcome, offer })
  }
}

fn Flat.miss(edit self, agent: TestClient, at: Int) {
  if attempt(agent, Server.outcomes.no_answer(@id, @guests[at].number), @lists(@guests[at])) {
    @guests[at].was_missed = true
  }
}

fn Flat.reopen(edit self, agent: TestClient, at: Int) {
  closed = agent.send(Server.callbacks.for_apartment(@id)).closed
  call = closed.first_where(it => it.number == @guests[at].number) else return
  agent.send(Server.outcomes.reopen(@id, Seen.of(call)))
  @guests[at].answer = none
}

fn Flat.correct(edit self, agent: TestClient, at: Int) {
  was = copy @guests[at]

  // Another agent may have changed the objections since the form showed them.
  seen = Guest {
    ..was,
    wants: Stance { ..was.wants, issues: sim.one_of([was.wants, any_stance()]).issues },
  }

  made = Guest {
    ..was,
    name: "Renamed {Sim.below(9)}",
    wants: sim.one_of([seen.wants, any_stance()]),
  }

  kept = was.wants.issues.filter(it => made.wants.issues.has(it) or not seen.wants.issues.has(it))
  added = made.wants.issues.filter(it => not seen.wants.issues.has(it) and not kept.has(it))
  now = Guest { ..made, wants: Stance { ..made.wants, issues: kept + added } }

  call = Server.viewings.correct(@id, was.number, correction(seen.report(), made.report()))
  if attempt(agent, call, was.answer is none or now.wants == was.wants) { @guests[at] = now }
}

fn Flat.delete(edit self, agent: TestClient, at: Int) {
  entry = agent.send(Server.viewings.one(@id, @guests[at].number))
  if attempt(agent, Server.viewings.delete(@id, Seen.of(entry)), not @guests[at].has_signed()) {
    @guests.remove(at)
  }
}

fn Flat.take_any_step(edit self, agent: TestClient, admin: TestClient) {
  if @guests.is_empty() { return @log(agent) }

  at = Sim.below(@guests.size)
  is_admin = sim.one_of([true, true, true, false])
  staff = if is_admin { admin } else { agent }
  match Sim.below(19) {
    0..=1 => @log(agent)
    2 => @set_offer(any_stance())
    3..=4 => @set_offer(Stance { ..@guests[at].wants, issues: @guests[at].wants.issues.sorted() })
    5 => @set_offer(none)
    6..=9 => @close(agent, at)
    10 => @miss(agent, at)
    11 => @reopen(agent, at)
    12 => @correct(agent, at)
    13 => @withdraw_for_agency(staff, is_admin)
    14 => @reassign(staff, is_admin)
    15..=17 => @set_price()
    else => @delete(agent, at)
  }
}

// ## Comparing

fn Flat.check_agents_view(self, agent: TestClient) {
  expect agent.send(Server.viewings.list(@id)).map(it => (it.number, it.report))
    == @guests.map(it => (it.number, it.report()))

  list = agent.send(Server.callbacks.for_apartment(@id))
  listed = @guests.filter(it => @lists(it))
  expect list.offer.revision == @revision and list.offer.terms == @offer.map(it => it.terms())
  expect list.waiting.map(it => it.report) == listed.map(it => it.report())
  expect list.attempts.map(it => it.number)
    == listed.filter(it => it.was_missed).map(it => it.number)
  expect list.closed.map(it => (it.name, it.outcome, it.terms)) == @guests.filter_map(
    guest => guest.answer.map(it => (guest.name, it.outcome, it.offer.terms()))
  )
}

// Each landlord is sent their own apartments, newest first, and no others.
fn Account.check_view(self, flats: [Flat]) {
  own = flats.filter(flat => flat.landlord.id == @id).reversed()
  shown = @client.send(Server.overviews.list())
  expect shown.map(it => it.id) == own.map(it => it.id)
  for i, flat in own { flat.check_landlords_view(shown[i]) }
}

fn Flat.check_landlords_view(self, shown: Overview) {
  expect shown.offer.is_withdrawn_by_agency == @has_notice
  expect shown.lease?.visitor == @guests.first_where(it => it.has_signed())?.number
  expect shown.visitors.map(it => (it.number, it.needs, it.said_no))
    == @guests.map(it => (it.number, it.report().needs, it.answer?.outcome is some(:declined)))

  priced = @landlord.client.send(Server.prices.list(@id))
  for issue in ["Damp", "No pets"] {
    if @may_fix(issue) { expect priced.for_fix(issue) == @price(issue) }
  }
}

fn new_landlord(name: Str) -> Account {
  (client, id) = invited(name)
  Account { client, id }
}

fn new_flat(agent: TestClient, landlord: Account, outsider: Account) -> Flat {
  Flat { id: agent.send(Server.apartments.add(elm_street, landlord.id)), landlord, outsider }
}

type StepCount = Int where 40 <= it <= 80

test "the server agrees with a plain model of two apartments" (steps: StepCount) with scenarios {
  set_time_limit(5m)
  play(() => {
    ((ana, _), admin) = (invited("ana", :agent), signed_in("admin"))
    (lou, liv, max) = (new_landlord("lou"), new_landlord("liv"), new_landlord("max"))

    // Changes of landlord leave the two apartments sometimes with one, and sometimes with two.
    var flats = [new_flat(ana, lou, liv), new_flat(ana, lou, max)]

    for _ in 0..steps {
      at = Sim.below(2)
      flats[at].take_any_step(ana, admin)
      if Sim.below(4) == 1 {
        source = copy flats[at]
        flats[1 - at].copy_prices(source)
      }

      if Sim.below(30) == 1 {
        kill()
        start([])
      }

      for flat in flats { flat.check_agents_view(ana) }
      for landlord in [lou, liv, max] { landlord.check_view(flats) }

      expect ana.send(Server.callbacks.count())
        == flats.sum(flat => flat.guests.count(it => flat.lists(it)))
      expect ana.send(Server.callbacks.all_waiting()).map(it => it.id).sorted()
        == flats.filter(flat => flat.guests.any(it => flat.lists(it))).map(flat => flat.id)
    }
  })
}
