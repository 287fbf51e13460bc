// Where a visitor stands. The log, the windows, the chart and the suggestions all ask here.
import ../../share/matching { Needs, Terms, wins }
import ../../share/objections { is_fixable }
import ../../share/pricing { Prices }
import ../../share/visitors { Visitor }
import ../../src/overviews { Lease }

// `too_late` is for everyone else once someone has signed, unless they had said no.
pub type Standing = signed | said_no | too_late | won_back | not_won

// `terms` are those of the offer that's out or being tried, if there is one.
pub fn standing_of(visitor: Visitor, lease: read Lease?, terms: read Terms?) -> Standing {
  if visitor.said_no { return :said_no }
  if lease is some(signed) {
    return if signed.visitor == visitor.number { :signed } else { :too_late }
  }

  if terms is some(offered) and wins(offered, visitor.needs) { :won_back } else { :not_won }
}

pub fn Standing.is_won(self) -> Bool { self is :signed | :won_back }

// Whether any offer that the landlord would make could win a visitor, and if none could, why not.
pub type Outlook = winnable | cant_be_fixed | needs_a_marked_fix

pub fn outlook_of(needs: Needs, prices: Prices) -> Outlook {
  if not needs.objections.all(it => is_fixable(it)) { return :cant_be_fixed }
  if needs.objections.any(it => prices.rules_out(it)) { :needs_a_marked_fix } else { :winnable }
}

pub fn winnable(everyone: [Needs], prices: Prices) -> List<Needs> {
  everyone.filter(needs => outlook_of(needs, prices) is :winnable)
}
