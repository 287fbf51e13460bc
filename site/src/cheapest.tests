import ../../share/pricing { Price }

const seven: List<Needs> = [
  Needs { limit: 2000, objections: ["No pets"] },
  Needs { limit: 1900, objections: ["No pets", "Old carpet"] },
  Needs { limit: 1850, objections: [] },
  Needs { limit: 2100, objections: ["Too small", "No pets"] },
  Needs { limit: 1700, objections: ["Broken buzzer", "Old carpet"] },
  Needs { limit: 2000, objections: ["Dated kitchen"] },
  Needs { limit: 2050, objections: ["Dated kitchen"] },
]

fn lous(pets: Int = 25, kitchen: Int = 9000, buzzer: Price = Price {}) -> Prices {
  Prices {
    by_fix: [
      ("Broken buzzer", buzzer),
      ("Dated kitchen", Price { once: kitchen }),
      ("No pets", Price { monthly: pets }),
      ("Old carpet", Price { once: 2400 }),
    ],
  }
}

fn found(rent: Rent, fixes: List<Objection>, cost: Int, won: Int) -> Answer {
  :found(Bargain { terms: Terms { rent, fixes }, cost, won })
}

test "the cheapest offer for each number of visitors" {
  expect [1, 2, 3, 4, 5, 6].map(wanted => cheapest(2000, seven, lous(), wanted)) == [
    found(2000, ["No pets"], 300, 1),
    found(1850, ["No pets"], 2100, 2),
    found(1850, ["No pets", "Old carpet"], 4500, 3),
    found(1850, ["Dated kitchen", "No pets"], 11_100, 4),
    found(1850, ["Dated kitchen", "No pets", "Old carpet"], 13_500, 5),
    :most_is(5),
  ]
  expect cheapest(2000, seven, lous(buzzer: Price { once: 0 }), 4)
    == found(1700, ["Broken buzzer", "No pets", "Old carpet"], 6300, 4)
  expect cheapest(2000, [], lous(), 1) == :most_is(0)
}

test "a tie goes to more visitors, and then to the higher rent" {
  expect cheapest(2000, seven, lous(pets: 150), 1) == found(2000, ["No pets"], 1800, 1)
  expect cheapest(2000, seven, lous(pets: 150, kitchen: 1800), 1)
    == found(2000, ["Dated kitchen"], 1800, 2)
}

// Each visitor would pay $2,000, and the fixes of each cost $100 in all.
fn tie_between(first: List<Objection>, second: List<Objection>) -> List<Objection> {
  everyone = [first, second].map(objections => Needs { limit: 2000, objections })
  by_fix =
    [first, second].flat_map(fixes => fixes.map(fix => (fix, Price { once: 100 / fixes.size })))
  :found(best) = cheapest(2000, everyone, Prices { by_fix }, 1) else panic("either wins one")
  best.terms.fixes
}

test "and then to fewer fixes, and then to the alphabet, whatever the capitals and accents" {
  expect tie_between(["Ants", "Bats"], ["Mice"]) == ["Mice"]
  expect tie_between(["Bats", "Cats"], ["Ants", "Mice"]) == ["Ants", "Mice"]
  expect tie_between(["No pets"], ["broken buzzer"]) == ["broken buzzer"]
  expect tie_between(["Éclairage"], ["Fumes"]) == ["Éclairage"]
}

test "an unpriced fix is only worth pricing if nothing else rules its visitor out" {
  raised: List<List<Objection>> = [
    ["Mice", "ants"],
    ["Damp", "Too small"],
    ["Mold", "Broken buzzer"],
    ["No pets", "Mice"],
  ]
  everyone = raised.map(objections => Needs { limit: 1, objections })
  expect worth_pricing(everyone, lous(buzzer: Price { wont_do: true })) == ["ants", "Mice"]
  expect worth_pricing(seven, lous()) == ["Broken buzzer"]
}

test "the limit of 16 only counts the fixes of visitors whom priced fixes could win" {
  var everyone = List<Needs>(), prices = Prices {}
  for job in 1..=16 {
    everyone.extend(List.filled(job, Needs { limit: 2000, objections: ["Job {job}"] }))
    prices.by_fix.push(("Job {job}", Price { once: 100 * job + 50 }))
  }

  prices.by_fix.push(("Job 17", Price { once: 1 }))
  other = each("Too small", "Unpriced", "Job 1")
  everyone.push(Needs { limit: 2000, objections: ["Job 17", other] })
  expect cheapest(2000, everyone, prices, 31)
    == if other == "Job 1" {
      :too_many_fixes(17)
    } else {
      found(2000, ["Job 15", "Job 16"], 3200, 31)
    }
}

// Every set of these fixes costs the same, so nothing cuts the search short.
test "16 free fixes and 200 visitors" {
  jobs = List.filled_by(16, job => Objection("Job {job.zero_pad(2)}"))
  everyone = List.filled_by(200, at => Needs { limit: 1700 + at, objections: [jobs[at % 16]] })
  prices = Prices { by_fix: jobs.map(job => (job, Price { once: 0 })) }
  expect cheapest(2000, everyone, prices, 200) == found(1700, jobs, 3600, 200)
  expect cheapest(2000, everyone, prices, 2) == found(1898, ["Job 06", "Job 07"], 1224, 2)
}

// ## A plain model
// It tries every rent with every set of objections, and uses none of the app's functions.

// These are in alphabetical order. The last can't be fixed.
const issues: List<Objection> = ["ants", "Damp", "mice", "No pets", "Too small"]

// With so few costs, and each as much as a dollar or two of rent, there are many ties.
const price_choices: List<Price> = [
  Price {},
  Price { once: 0 },
  Price { once: 12 },
  Price { monthly: 1 },
  Price { once: 12, monthly: 1 },
  Price { once: 0, wont_do: true },
]

type PriceChoice = Int where 0 <= it < 6
type Limit = Int where 1 <= it <= 6
type Issue = Int where 0 <= it < 5
type Few = Int where 1 <= it <= 4

fn by_brute_force(asking_rent: Rent, everyone: [Needs], prices: [Price], wanted: Int) -> Answer {
  var subsets: List<List<Int>> = [[]]
  for at, price in prices[..4] {
    if price.wont_do or price == Price {} { continue }
    subsets += subsets.map(subset => subset + [at])
  }

  var offers = List<(Bargain, List<Int>)>()
  for subset in subsets {
    fixes = subset.map(at => issues[at]).sorted()
    for rent in 1..=asking_rent {
      spent = subset.sum(at => (prices[at].once else 0) + 12 * (prices[at].monthly else 0))
      won = everyone.count(it => rent <= it.limit and it.objections.all(fix => fixes.has(fix)))
      cost = 12 * (asking_rent - rent) + spent
      offers.push((Bargain { terms: Terms { rent, fixes }, cost, won }, subset))
    }
  }

  enough = offers.filter(it => it.0.won >= wanted)
  best = enough.min_by(
    ((it, subset)) => (it.cost, -it.won, -it.terms.rent, subset.size, copy subset)
  ) else return :most_is(offers.map(it => it.0.won).max() else 0)
  :found(best.0)
}

test "the search agrees with trying every offer" (
  drawn: List<(Limit, Issue?, Issue?)>,
  picks: [PriceChoice; 5],
  wanted: Few,
) {
  everyone = drawn.map(((limit, first, second)) => {
    Needs { limit, objections: [first, second].filter_map(at => at.map(it => issues[it])) }
  })

  priced = picks.map(pick => price_choices[pick])
  prices = Prices { by_fix: List.filled_by(5, at => (issues[at], priced[at])) }
  expect cheapest(5, everyone, prices, wanted) == by_brute_force(5, everyone, priced, wanted)
}
