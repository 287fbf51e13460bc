// Where a landlord says how many visitors to win, and is shown the cheapest offer that does.
import ../../share/matching { Needs, Terms }
import ../../share/money { Rent, dollars }
import ../../share/pricing { Prices }
import ./cheapest { Answer, Wanted, most_in_play, worth_pricing }
import ./wording { fixes_text, terms_text, visitor_count }

// This isn't given the terms that are being tried, so moving the slider doesn't search again.
pub view CheapestOffer(asking_rent: Rent, everyone: [Needs], prices: Prices, on.pick: Terms) {
  var wanted: Wanted? = 1
  live answer = @wanted.map(count => cheapest.cheapest(asking_rent, everyone, prices, count))
  live unpriced = worth_pricing(everyone, prices)

  <div class="card stack cheapest">
    <div class="row">
      <h2>"The cheapest offer"</h2>
      <label class="end">
        "Visitors to win" <input type="number" min="1" step="1" value={edit @wanted}/>
      </label>
    </div>
    <div role="status">
      if @answer is some(answer) and @wanted is some(count) {
        <Finding answer={answer} wanted={count} on.pick={on.pick(value)}/>
      } else {
        <p class="danger">"Enter a whole number of visitors, from 1 up."</p>
      }
    </div>
    if not @unpriced.is_empty() {
      <p class="muted">"Unpriced, but could win more visitors: {fixes_text(@unpriced)}"</p>
    }
  </div>
}

view Finding(answer: Answer, wanted: Wanted, on.pick: Terms) {
  match answer {
    :found(best) => <div class="row">
      <div class="offer">
        <p><strong>{terms_text(best.terms)}</strong></p>
        <p>"Wins back {best.won}, and costs {dollars(best.cost)} in the first year."</p>
      </div>
      <button on.click={on.pick(best.terms)}>"Try this offer"</button>
    </div>
    :most_is(most) => <p>
      "No offer of priced fixes wins {visitor_count(wanted)}. The most that one can win is {most}."
    </p>
    :too_many_fixes(count) => <p>
      "{count} priced fixes could win someone, and the cheapest offer can only be found among "
      "{most_in_play}. Mark some “Won't do” to see it."
    </p>
  }
}
