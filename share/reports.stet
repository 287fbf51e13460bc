// What an agent's form sends when they log a viewing, and when they correct one.
import time
import ./contacts { Name, Note, Reach }
import ./matching { Needs, Objections }
import ./money { Rent }
import ./objections { Objection }

// What an agent writes down after a viewing.
pub data Report { name: Name, reach: Reach, note: Note, viewed_on: time.Date, needs: Needs }

// What an agent's form makes of a saved viewing. It has just the objections that they've added or
// removed, so another agent's change to those is no clash, and can't be overwritten.
pub data Correction {
  name: Name,
  reach: Reach,
  note: Note,
  viewed_on: time.Date,
  needs: NeedsCorrection,
}

pub data NeedsCorrection {
  limit: Rent,
  added_objections: Objections = [],
  removed_objections: List<Objection> = [],
}

// The correction that changes nothing. The form starts from this, and the server compares with it
// to tell whether someone else has changed a field since.
pub fn Report.uncorrected(self) -> Correction {
  needs = NeedsCorrection { limit: @needs.limit }
  Correction { name: @name, reach: @reach, note: @note, viewed_on: @viewed_on, needs }
}
