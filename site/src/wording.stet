// Phrases that several screens use.
import ../../share/matching { Terms }
import ../../share/money { dollars }
import ../../share/objections { Objection, fix_for }
import ../../share/pricing { Price }
import ./costs { Bill }

pub fn terms_text(terms: Terms) -> Text {
  "{dollars(terms.rent)} a month · {fixes_text(terms.fixes)}"
}

pub fn fixes_text(fixes: [Objection]) -> Text {
  if fixes.is_empty() { "No fixes" } else { fixes.map(it => fix_for(it)).join(" · ") }
}

pub fn total_text(bill: Bill) -> Text {
  if bill.unpriced.is_empty() { dollars(bill.total()) } else { "at least {dollars(bill.total())}" }
}

pub fn price_text(price: Price) -> Text {
  if price.wont_do { return "Won't do" }
  match (price.once, price.monthly) {
    (none, none) => "Set a price"
    (some(once), none) => "{dollars(once)} once"
    (none, some(monthly)) => "{dollars(monthly)} a month"
    (some(once), some(monthly)) => "{dollars(once)} once, and {dollars(monthly)} a month"
  }
}

pub fn visitor_count(count: Int) -> Text { count.with_noun("visitor", "visitors") }
