// What an offer costs its landlord in the first year.
import ../../share/matching { Terms }
import ../../share/money { Rent }
import ../../share/objections { Objection }
import ../../share/pricing { Price, Prices }

// The rule, in the words of README.md.
pub spec fn first_year_cost(asking_rent: Rent, terms: Terms, prices: Prices) -> Int {
  12 * (asking_rent - terms.rent) + terms.fixes.sum(fix => year_of(prices.for_fix(fix)))
}

pub spec fn year_of(price: Price) -> Int { (price.once else 0) + 12 * (price.monthly else 0) }

// The total leaves out the `unpriced` fixes, so with any of those it's only a lower bound.
pub data Bill { rent: Int, fixes: Int, unpriced: List<Objection> }

pub fn Bill.total(self) -> Int { @rent + @fixes }

pub fn bill(asking_rent: Rent, terms: Terms, prices: Prices) -> Bill {
  claim result.rent == 12 * (asking_rent - terms.rent)
  claim result.rent + result.fixes == first_year_cost(asking_rent, terms, prices)
  claim every fix: Objection {
    price = prices.for_fix(fix)
    result.unpriced.has(fix)
      == (terms.fixes.has(fix) and price.once is none and price.monthly is none)
  }

  Bill {
    rent: yearly_cut(asking_rent, terms.rent),
    fixes: terms.fixes.sum(fix => prices.for_fix(fix).first_year()),
    unpriced: terms.fixes.filter(fix => not prices.for_fix(fix).is_priced()),
  }
}

// What a lower rent costs over twelve months.
pub fn yearly_cut(asking_rent: Rent, rent: Rent) -> Int { 12 * (asking_rent - rent) }

// How many days of standing empty would cost as much, to the nearest day.
pub fn days_empty(asking_rent: Rent, cost: Int) -> Int {
  (365 * cost + 6 * asking_rent) / (12 * asking_rent)
}
