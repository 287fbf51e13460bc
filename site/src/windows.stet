// A window for each visitor, which is lit if the terms win them, and shuttered if they've said no.
import ../../share/matching { Terms, wins }
import ../../share/visitors { Visitor }
import ../../src/overviews { Overview }

// It repeats the words beside it, so screen readers skip it.
pub view Windows(apartment: Overview, terms: Terms?) {
  <div class="windows" aria-hidden="true">
    for visitor in apartment.visitors {
      <span
        class="window"
        class.lit={is_lit(apartment, terms, visitor)}
        class.shuttered={visitor.said_no}
      >
        "{visitor.number}"
      </span>
    }
  </div>
}

fn is_lit(apartment: Overview, terms: read Terms?, visitor: Visitor) -> Bool {
  if apartment.lease is some(lease) { return lease.visitor == visitor.number }
  not visitor.said_no and terms is some(offered) and wins(offered, visitor.needs)
}
