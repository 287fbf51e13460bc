test "a cut is counted over a year, and in days of standing empty" {
  expect yearly_cut(2000, 1850) == 1800 and days_empty(2000, 1800) == 27
  expect days_empty(2000, yearly_cut(2000, 1700)) == 55 and days_empty(2000, 0) == 0
}

test "a fix costs its one-off cost and twelve months, and a free one isn't unpriced" {
  prices = Prices {
    by_fix: [
      ("Damp", Price { once: 0 }),
      ("No parking", Price { once: 100, monthly: 10 }),
      ("No pets", Price { monthly: 25 }),
      ("Old carpet", Price { once: 2400 }),
    ],
  }

  terms = Terms { rent: 1850, fixes: ["Damp", "Mice", "No parking", "No pets"] }
  expect bill(2000, terms, prices) == Bill { rent: 1800, fixes: 520, unpriced: ["Mice"] }
}
