import time
import ../../share/pricing { Price }

const pets_at_1900 = Terms { rent: 1900, fixes: ["No pets"] }

fn first_visitor(limit: Int, said_no: Bool = false) -> Visitor {
  needs = Needs { limit, objections: ["No pets"] }
  Visitor { number: 1, viewed_on: time.date(Moment.epoch()), needs, said_no }
}

fn lease_to(visitor: Int) -> Lease {
  Lease { visitor, terms: pets_at_1900, signed_at: Moment.epoch() }
}

test "a visitor is only won back by terms that suit them" {
  expect standing_of(first_visitor(1900), none, pets_at_1900) == :won_back
  expect standing_of(first_visitor(1899), none, pets_at_1900) == :not_won
  expect standing_of(first_visitor(1900), none, none) == :not_won
}

test "a lease or a final no outranks any terms" {
  expect standing_of(first_visitor(1900), lease_to(1), pets_at_1900) == :signed
  expect standing_of(first_visitor(1900), lease_to(2), pets_at_1900) == :too_late
  for lease in [none, some(lease_to(2))] {
    expect standing_of(first_visitor(1900, said_no: true), lease, pets_at_1900) == :said_no
  }
}

test "a marked fix is only blamed if nothing else rules the visitor out" {
  prices = Prices { by_fix: [("No pets", Price { wont_do: true })] }
  expect outlook_of(Needs { limit: 1, objections: ["Damp"] }, prices) == :winnable
  expect outlook_of(Needs { limit: 1, objections: ["Damp", "No pets"] }, prices)
    == :needs_a_marked_fix
  expect outlook_of(Needs { limit: 1, objections: ["No pets", "Too small"] }, prices)
    == :cant_be_fixed
}
