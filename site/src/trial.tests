import ../../share/pricing { Price }

const five: List<Needs> = [
  Needs { limit: 2000, objections: ["No pets"] },
  Needs { limit: 1900, objections: ["No pets", "Old carpet"] },
  Needs { limit: 1850, objections: [] },
  Needs { limit: 2100, objections: ["Too small", "No pets"] },
  Needs { limit: 1700, objections: ["Broken buzzer", "Old carpet"] },
]

test "a fix only gains those for whom it's the last thing in the way" {
  found = hurdles(Terms { rent: 1700, fixes: ["No pets"] }, five, also: ["No washer"])
  expect found.map(it => "{it.objection} {it.raised_by} +{it.gain}")
    == ["No pets 3 +0", "Old carpet 2 +1", "Broken buzzer 1 +0", "Too small 1 +0", "No washer 0 +0"]
}

test "the suggestions leave out whoever can't be won" {
  expect suggestions(2000, five) == [
    Suggestion { title: "Highest rent", terms: Terms { rent: 2000, fixes: ["No pets"] } },
    Suggestion { title: "Least work", terms: Terms { rent: 1850, fixes: [] } },
    Suggestion {
      title: "Most visitors",
      terms: Terms { rent: 1700, fixes: ["Broken buzzer", "No pets", "Old carpet"] },
    },
  ]
  expect suggestions(2000, five[3..4]).is_empty() and suggestions(2000, []).is_empty()
  expect suggestions(2000, five[..1]).size == 1
}

test "no offer beats a suggestion at what it's named for" (drawn: List<(u8, u8)>, tried: (u8, u8)) {
  everyone =
    drawn.map(((price, bits)) => Needs { limit: 1800 + Int(price), objections: chosen(bits) })
  terms = Terms { rent: 1745 + Int(tried.0), fixes: chosen(tried.1 & 7) }
  offered = suggestions(2000, everyone).map(it => it.terms)
  expect offered.all(
    it => it.rent <= 2000 and won(it, everyone) > 0 and not it.fixes.has("Too small")
  )
  if won(terms, everyone) == 0 { return }

  expect offered.any(it => it.rent >= terms.rent)
  expect offered.any(it => it.fixes.size <= terms.fixes.size)
  expect offered.any(it => won(it, everyone) >= won(terms, everyone))
}

test "no suggestion has a marked fix, or gives up on a visitor who needs none" (
  drawn: List<(u8, u8)>,
  marks: u8,
) {
  everyone =
    drawn.map(((price, bits)) => Needs { limit: 1800 + Int(price), objections: chosen(bits) })
  prices = Prices { by_fix: chosen(marks & 7).map(fix => (fix, Price { wont_do: true })) }
  offered = suggestions(2000, everyone, prices).map(it => it.terms)
  expect offered.all(it => not it.fixes.any(fix => chosen(marks).has(fix)))
  expect (offered.map(it => won(it, everyone)).max() else 0)
    == drawn.count(it => (it.1 & 15 & (marks | 8)) == 0)
}

// Each of the four low bits stands for an objection.
fn chosen(bits: u8) -> List<Objection> {
  var found = List<Objection>()
  for i, objection in ["No pets", "Old carpet", "Damp", "Too small"] {
    if ((bits >> i) & 1) == 1 { found.push(objection) }
  }

  found
}

test "the rent is the main obstacle if it stops more visitors than any objection" {
  expect main_obstacle(2000, five) == (Obstacle.objection("No pets"), 3)
  expect main_obstacle(2001, five) == (Obstacle.rent, 4)
  expect main_obstacle(1850, five[2..3]) is none
}
