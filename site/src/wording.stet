// Phrases that several screens use.
import ../../share/matching { Terms }
import ../../share/money { dollars }
import ../../share/objections { fix_for }

pub fn terms_text(terms: Terms) -> Text {
  fixes = if terms.fixes.is_empty() {
    "No fixes"
  } else {
    terms.fixes.map(it => fix_for(it)).join(" · ")
  }

  "{dollars(terms.rent)} a month · {fixes}"
}

pub fn visitor_count(count: Int) -> Text { count.with_noun("visitor", "visitors") }
