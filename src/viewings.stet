// The viewing log, which only agents read and write.
import calls { Edit, Seen }
import time
import unicode
import server/backend { Staff, Tx }
import ../share/matching { Needs }
import ../share/reports { Correction, Report }
import ./access { Caller }
import ./account
import ./corrections
import ./roles { is_agent }
import ./rows { Contact, Viewing }
import ./spelling { plain, stands_for }
import ./state { State }

fn contact_in(report: Report) -> Contact {
  Contact { name: report.name, reach: report.reach, note: report.note }
}

fn viewing_in(report: Report, agent_id: Str) -> Viewing {
  Viewing { agent_id, viewed_on: report.viewed_on, needs: report.needs }
}

pub data Entry { key number: Int, report: Report, agent: Text }

// All of the entry comes from the rows that are saved under its number.
pub spec fn Entry.is_as_saved(self, db: State, id: Str) -> Bool {
  Report { name, reach, note, viewed_on, needs } = @report
  db.viewings.row((id, @number)) is some(viewing)
    and viewing.viewed_on == viewed_on
    and viewing.needs == needs
    and @agent == (db.names.row(viewing.agent_id) else "")
    and db.contacts.row((id, @number)) == access.for_agents(Contact { name, reach, note })
}

export query list(agent: Staff, db: State, id: Text) -> List<Entry> {
  caller = Caller.of_staff(agent)
  _ = access.apartment(db, caller, id)
  db.visitor_numbers(id).map(number => entry(db, caller, id, number))
}

export query one(agent: Staff, db: State, id: Text, number: Int) -> Entry {
  entry(db, Caller.of_staff(agent), id, number)
}

pub fn entry(db: State, caller: Caller, id: Str, number: Int) -> Entry {
  claim succeeds == (is_agent(caller.rank) and db.viewings.row((id, number)) is not none)
  claim if succeeds { result.number == number and result.is_as_saved(db, id) }

  (viewing, Contact { name, reach, note }) = access.viewing(db, caller, id, number)
  Entry {
    number,
    report: Report { name, reach, note, viewed_on: viewing.viewed_on, needs: viewing.needs },
    agent: account.name_of(db, viewing.agent_id),
  }
}

// Returns the visitor's number.
export mutation log(agent: Staff, edit db: State, edit tx: Tx, id: Text, report: Report) -> Int {
  claim if succeeds {
    db.viewings.row((id, result)) is some(viewing)
      and every saved in viewing.needs.objections {
        report.needs.objections.any(it => stands_for(saved, it))
      }
      and every sent in report.needs.objections {
        viewing.needs.objections.any(it => stands_for(it, sent))
      }
  }

  caller = Caller.of_staff(agent)
  var apartment = access.apartment(db, caller, id)
  number = apartment.last_visitor + 1
  access.check_vacant(db, id)
  check_date(report.viewed_on, tx.now)
  check_not_logged(db, caller, id, number, contact_in(report))
  check_name_is_left_out(db, id, report)

  apartment.last_visitor = number
  db.apartments.put(id, apartment)
  db.viewings.insert((id, number), viewing_in(respelled(db, id, number, report), tx.user_id))
  db.contacts.insert((id, number), access.for_agents(contact_in(report)))
  number
}

export mutation correct(
  agent: Staff,
  edit db: State,
  edit tx: Tx,
  id: Text,
  number: Int,
  change: Edit<Correction>,
) -> Correction {
  caller = Caller.of_staff(agent)
  (viewing, _) = access.viewing(db, caller, id, number)
  correction = change.over(entry(db, caller, id, number).report.uncorrected())
  var report = corrections.applied(correction, viewing.needs.objections)
  check_date(report.viewed_on, tx.now)
  check_not_logged(db, caller, id, number, contact_in(report))
  if db.closing(id, number) is none {
    check_name_is_left_out(db, id, report)
    report = respelled(db, id, number, report)
  } else if report.needs != viewing.needs {
    fail calls.invalid("Their callback is closed. Reopen it before you change what they need.")
  }

  db.viewings.put((id, number), viewing_in(report, viewing.agent_id))
  db.contacts.put((id, number), access.for_agents(contact_in(report)))
  report.uncorrected()
}

export mutation delete(agent: Staff, edit db: State, id: Text, seen: Seen<Entry>) {
  number = seen.value.number
  seen.check_unchanged(entry(db, Caller.of_staff(agent), id, number))
  if db.leases.get(id)?.visitor == number {
    fail calls.invalid("They signed the lease. Reopen their callback before you delete this.")
  }

  db.forget_visitor(id, number)
}

fn respelled(db: State, id: Str, number: Int, report: Report) -> Report {
  known = db.known_objections(id, except_visitor: number).into_list()
  objections = spelling.respelled(report.needs.objections, known)
  Report { ..report, needs: Needs { limit: report.needs.limit, objections } }
}

// The server doesn't know the agent's time zone, so it goes by the one that's furthest ahead.
fn check_date(viewed_on: time.Date, now: Moment) {
  if viewed_on > time.date(now + 14h) {
    fail calls.invalid("That day hasn't come yet. Log a viewing after it.", field: "viewed_on")
  }
}

// These give nobody away, as in "Tom and Ann" or "The Smiths".
const joining_words: List<Text> = ["and", "of", "the", "with"]

// The landlord reads objections. One that they can already read tells them nothing new, so Al Small
// may find the apartment "Too small".
fn check_name_is_left_out(db: State, id: Str, report: Report) {
  name =
    spelling.words_in(report.name).filter(word => word.size > 1 and not joining_words.has(word))
  known = Set.of(db.known_objections(id).map(objection => plain(objection)))
  for objection in report.needs.objections {
    if known.has(plain(objection)) { continue }
    if spelling.words_in(objection).first_where(word => name.has(word)) is some(word) {
      fail calls.invalid(
        "The landlord would read “{objection}”, and “{word}” is in this visitor's name. Reword it."
      )
    }
  }
}

// Someone who was logged twice would look to the landlord like two people.
fn check_not_logged(db: State, caller: Caller, id: Str, number: Int, contact: Contact) {
  for other_number in db.visitor_numbers(id) {
    (_, other) = access.viewing(db, caller, id, other_number)
    if other_number != number and identity(other) == identity(contact) {
      fail calls.invalid(
        "They're already logged here, as visitor {other_number}. Edit that viewing instead."
      )
    }
  }
}

// Punctuation counts in an email address, but not in a phone number.
fn identity(contact: Contact) -> (Text, Text) {
  var reach = ""
  for piece in unicode.words(plain(contact.reach)) {
    reach += if piece.has('@') { Text(piece) } else { spelling.words_in(piece).join("") }
  }

  (plain(contact.name), reach)
}
