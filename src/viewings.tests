import tasks
import server/scenarios { kill, start }
import ../share/contacts { Name, Reach }
import ../share/matching { Objections }
import ../share/objections { Objection }
import ./main { play }
import ./overviews
import ./scenes { Agency, after_viewings, agency, correction, report }
import ./users { invited }

test "a landlord sees what each visitor needs, but can't read or write the log" with scenarios {
  play(() => {
    Agency { ana, lou, id, .. } = after_viewings()
    expect lou.send(Server.overviews.one(id)).visitors.map(it => (it.number, it.needs.limit))
      == [(1, 2000), (2, 1900), (3, 1850), (4, 2100), (5, 1700)]

    priya = ana.send(Server.viewings.one(id, 1))
    expect lou.send(Server.viewings.list(id)) fails e and e.kind is :forbidden
    expect lou.send(Server.viewings.one(id, 1)) fails e and e.kind is :forbidden
    expect lou.send(Server.viewings.log(id, priya.report)) fails e and e.kind is :forbidden
    expect lou.send(Server.viewings.correct(id, 1, correction(priya.report, priya.report))) fails e
      and e.kind is :forbidden
    expect lou.send(Server.viewings.delete(id, Seen.of(priya))) fails e and e.kind is :forbidden
  })
}

test "a viewing can be logged for today, but not for tomorrow" with scenarios {
  play(() => {
    Agency { ana, id, .. } = agency()
    expect ana.send(Server.viewings.log(id, report("Tom", 1900, [], day: "2027-03-02"))) fails e
      and e.field == "viewed_on"
    expect ana.send(Server.viewings.log(id, report("Tom", 1900, [], day: "2027-03-01"))) == 1
  })
}

test "a visitor whom two agents log at once is counted once" with scenarios {
  play(() => {
    Agency { ana, id, .. } = agency()
    var retyped = report("tom ", 1950, [])
    retyped.reach = "(555) 0100"
    attempts = [(copy ana, report("Tom", 1900, [])), (invited("bo", :agent).0, retyped)]
    replies =
      tasks.map_index(2, i => attempts[i].0.post_call(Server.viewings.log(id, attempts[i].1)))
    expect replies.count(reply => reply.contains("already logged here, as visitor 1")) == 1
    expect ana.send(Server.viewings.list(id)).size == 1
  })
}

test "a visitor isn't logged again when their number is pasted from an address book"
    with scenarios {
  play(() => {
    Agency { ana, id, .. } = after_viewings()
    pasted = Report { ..report("Tom", 1900, []), reach: "\u{202A}555\u{2011}0100\u{202C}" }
    expect ana.send(Server.viewings.log(id, pasted)) fails e and e.message.contains("as visitor 2")
  })
}

// Each row has the ways in which an agent might type or paste one name, or one way to reach them.
const names: List<List<Name>> = [
  ["Ann Lee", " ann LEE", "Ann  Lee", "\u{202A}Ann\u{A0}Lee\u{202C}"],
  ["Anne Lee"],
]

const reaches: List<List<Reach>> = [
  ["555-0100", "(555) 0100\t", "555/0100", "555\u{A0}0100", "\u{202A}555\u{2011}0100\u{202C}"],
  ["+1 555.0101", "1 555 0101"],
  ["ann-lee@example.com", " Ann-Lee@Example.com\u{200E}"],
  ["ann.lee@example.com"],
  ["annlee@example.com"],
  ["555-0100 or zoë@example.com", "555 0100, or ZOË@example.com"],
]

// Each contact comes with the rows that it was made from.
fn contacts() -> List<((Int, Int), Contact)> {
  var made = List<((Int, Int), Contact)>()
  for name_row, spellings in names {
    for reach_row, ways in reaches {
      for name in spellings {
        for reach in ways {
          made.push(((name_row, reach_row), Contact { name, reach, note: "" }))
        }
      }
    }
  }

  made
}

test "two contacts are one visitor just when they differ only in how they were typed" {
  everyone = contacts()
  for (person, contact) in everyone {
    for (other_person, other) in everyone {
      expect (identity(contact) == identity(other)) == (person == other_person)
    }
  }
}

test "an objection takes the spelling that's already in use" with scenarios {
  play(() => {
    Agency { ana, id, .. } = after_viewings()
    _ = ana.send(Server.viewings.log(id, report("Kit", 1900, ["broken BUZZER ", "no pets"])))
    expect ana.send(Server.viewings.one(id, 6)).report.needs.objections
      == ["Broken buzzer", "No pets"]
  })
}

test "a visitor's name doesn't reach the landlord in their objection" with scenarios {
  play(() => {
    Agency { ana, lou, id, .. } = agency()
    _ = ana.post_call(Server.viewings.log(id, report("Priya Shah", 1900, [
      "No yard for Priya's dog",
    ])))
    expect not lou.post_call(Server.overviews.one(id)).contains("Priya")
  })
}

test "no part of their name is saved in a new objection, by logging or by correcting"
    with scenarios {
  play(() => {
    Agency { ana, lou, id, .. } = agency()
    name = "Zoë Smith-Li and Bo"
    first = Report { ..report(name, 1900, []), reach: "555-0199" }
    _ = ana.send(Server.viewings.log(id, first))
    for word in ["Zoë", "zoe\u{308}", "SMITH", "Li", "bo", name] {
      for typed in [
        "{word}",
        "Too dark for {word}.",
        "{word}’s piano won't fit",
        "Stairs ({word})",
      ] {
        named = report(name, 1900, ["No pets", "Damp", Objection(typed)])
        expect ana.send(Server.viewings.log(id, named)) fails e
          and e.message.contains("visitor's name")
        expect ana.send(Server.viewings.correct(id, 1, correction(first, named))) fails e
          and e.message.contains("visitor's name")
      }
    }

    expect lou.send(Server.overviews.one(id)).visitors.map(it => it.needs) == [first.needs]
  })
}

test "a name doesn't rule out a known objection, or one that only looks like it" with scenarios {
  play(() => {
    Agency { ana, id, .. } = agency()
    for visitor in [
      report("Al Small", 1900, ["too small", "Dark hall"]),
      report("Jo Hall", 1900, ["dark hall", "Narrow hallway"]),
      report("A. Wen and the kids", 1900, ["Mold and a leak in the roof"]),
    ] {
      _ = ana.send(Server.viewings.log(id, visitor))
    }
  })
}

test "a correction goes by what's saved when it arrives, in any spelling" with scenarios {
  play(() => {
    Agency { ana, id, .. } = agency()
    _ = ana.send(Server.viewings.log(id, report("Wen", 2000, ["DAMP", "Dark  hall", "Mold"])))
    (seen, made) =
      (report("Wen", 2000, ["Damp", "Ants"]), report("Wen", 2000, ["dark hall", "Mice"]))
    _ = ana.send(Server.viewings.correct(id, 1, correction(seen, made)))
    expect ana.send(Server.viewings.one(id, 1)).report.needs.objections
      == ["Dark  hall", "Mold", "Mice"]
  })
}

test "of two corrections that together make 51 objections, one is refused and changes nothing"
    with scenarios {
  play(() => {
    Agency { ana, id, .. } = agency()
    wen = report("Wen", 2000, Objections(List.filled_by(49, i => Objection("Job {i}"))))
    _ = ana.send(Server.viewings.log(id, wen))
    made = ["Damp", "Mold"].map(
      it => report("Wen", 2000, Objections(wen.needs.objections + [Objection(it)]))
    )
    replies = simulate(only: [], () => tasks.map_index(2, i => {
      ana.post_call(Server.viewings.correct(id, 1, correction(wen, made[i])))
    }))

    first = if replies[0].status() == 200 { 0 } else { 1 }
    expect replies[1 - first].contains("Keep it to 50 objections.")
    expect ana.send(Server.viewings.one(id, 1)).report == made[first]
  })
}

test "a deleted visitor's number isn't given again, even after a restart" with scenarios {
  play(() => {
    Agency { ana, id, .. } = after_viewings()
    eve = ana.send(Server.viewings.one(id, 5))
    _ = ana.send(Server.viewings.correct(id, 5, correction(eve.report, report("Eve", 1750, []))))
    expect ana.send(Server.viewings.delete(id, Seen.of(eve))) fails e
      and e.code == "changed_elsewhere"
    ana.send(Server.viewings.delete(id, Seen.of(ana.send(Server.viewings.one(id, 5)))))
    kill()
    start([])
    expect ana.send(Server.viewings.one(id, 5)) fails e and e.kind is :not_found
    expect ana.send(Server.viewings.log(id, report("Kit", 1900, []))) == 6
  })
}
