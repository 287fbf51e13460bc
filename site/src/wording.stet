// Phrases that several screens use.
import ../../share/matching { Terms }
import ../../share/money { dollars }
import ../../share/objections { fix_for }
import ../../share/pricing { Price }

pub fn terms_text(terms: Terms) -> Text {
  fixes = if terms.fixes.is_empty() {
    "No fixes"
  } else {
    terms.fixes.map(it => fix_for(it)).join(" · ")
  }

  "{dollars(terms.rent)} a month · {fixes}"
}

pub fn price_text(price: Price) -> Text {
  if price.wont_do { return "Won't do" }
  match (price.once, price.monthly) {
    (none, none) => "Set a price"
    (some(once), none) => "{dollars(once)} once"
    (none, some(monthly)) => "{dollars(monthly)} a month"
    (some(once), some(monthly)) => "{dollars(once)} once, and {dollars(monthly)} a month"
  }
}

pub fn visitor_count(count: Int) -> Text { count.with_noun("visitor", "visitors") }
