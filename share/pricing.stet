// What a landlord says that each fix would cost them.
import json { Json }
import ./objections { Objection }

pub type Cost = Int
  where 0 <= it <= 1_000_000, "Enter a whole number of dollars, from 0 to 1,000,000."

// With neither cost, a fix is unpriced, which isn't the same as free. A fix that the landlord won't
// do keeps its costs, in case they change their mind.
pub data Price { once: Cost? = none, monthly: Cost? = none, wont_do: Bool = false }

pub Price is Json

pub fn Price.is_priced(self) -> Bool { @once is not none or @monthly is not none }

pub fn Price.first_year(self) -> Int { (@once else 0) + 12 * (@monthly else 0) }

// An apartment's prices and marks. It leaves out the fixes that have neither.
pub data Prices { by_fix: List<(Objection, Price)> = [] }

pub fn Prices.for_fix(self, fix: Str) -> Price {
  @by_fix.first_where(entry => entry.0 == fix)?.1 else Price {}
}

pub fn Prices.rules_out(self, fix: Str) -> Bool { @for_fix(fix).wont_do }
