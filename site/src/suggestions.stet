// Up to three offers to start from.
import ../../share/matching { Needs, Terms }
import ../../share/money { Rent, dollars }
import ../../share/pricing { Prices }
import ../../share/visitors
import ./costs
import ./trial
import ./wording { fixes_text, total_text }

// `prices` is none for an agent.
pub view Suggestions(
  asking_rent: Rent,
  everyone: [Needs],
  terms: Terms,
  prices: Prices?,
  on.pick: Terms,
) {
  live suggestions = trial.suggestions(asking_rent, everyone, prices else Prices {})

  if @suggestions.is_empty() { return }
  <div class="suggestions" role="group" aria-label="Offers to try">
    for suggestion in @suggestions {
      offered = suggestion.terms
      <button class="plain" aria-pressed={offered == terms} on.click={on.pick(offered)}>
        <small>{suggestion.title}</small>
        <strong>
          "{dollars(offered.rent)}, "
          if offered.fixes.is_empty() {
            "no fixes"
          } else {
            "{offered.fixes.size.with_noun("fix", "fixes")}"
          }
        </strong>
        if not offered.fixes.is_empty() { <div class="fixes">{fixes_text(offered.fixes)}</div> }
        <span>"Wins back {visitors.won(offered, everyone)}"</span>
        if prices is some(saved) {
          bill = costs.bill(asking_rent, offered, saved)
          <div class="bill">"First year: {total_text(bill)}"</div>
          if not bill.unpriced.is_empty() {
            <div class="bill">"Unpriced: {fixes_text(bill.unpriced)}"</div>
          }
        }
      </button>
    }
  </div>
}
