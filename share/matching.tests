const dog_owner = Needs { limit: 1900, objections: ["No pets", "Old carpet"] }

test "a rent is within a limit that it equals, but not a dollar over" {
  expect wins(Terms { rent: each(1, 1899, 1900), fixes: ["Old carpet", "No pets"] }, dog_owner)
  expect not wins(Terms { rent: 1901, fixes: ["Old carpet", "No pets"] }, dog_owner)
}

test "no rent or other fix makes up for an objection that's left" {
  expect not wins(Terms { rent: 1, fixes: ["No pets", "No pets", "No parking"] }, dog_owner)
}

test "a visitor with no objections only needs the rent" {
  expect wins(Terms { rent: 1900, fixes: [] }, Needs { limit: 1900, objections: [] })
}

test "stretching an offer keeps what it had, and never raises its rent" {
  expect stretched(Terms { rent: 1800, fixes: ["No washer", "No pets"] }, dog_owner)
    == Terms { rent: 1800, fixes: ["No washer", "No pets", "Old carpet"] }
}

test "the order in which fixes were ticked doesn't matter" {
  expect tidied(Terms { rent: 1800, fixes: ["Old carpet", "No pets", "Old carpet"] })
    == Terms { rent: 1800, fixes: ["No pets", "Old carpet"] }
}
