// How many visitors an offer wins and what it costs, and other offers to try.
import ../../share/matching { Needs, Terms }
import ../../share/money { Rent, dollars }
import ../../share/pricing { Prices }
import ../../share/visitors
import ../../src/overviews { Overview }
import ./trial
import ./windows { Windows }
import ./wording { visitor_count }

pub view Verdict(apartment: Overview, terms: Terms) {
  live everyone = visitors.prospects(apartment.visitors)
  live said_no = apartment.visitors.size - @everyone.size
  live asking_rent = apartment.listing.asking_rent

  <div class="night">
    <div class="words">
      <p class="count" role="status">
        if apartment.visitors.is_empty() {
          "Nobody has seen this apartment yet"
        } else {
          <strong>"{visitors.won(terms, @everyone)}"</strong>
          " of {visitor_count(@everyone.size)} would have no objection left"
        }
      </p>
      <p class="cost">
        if terms.rent < @asking_rent {
          days = trial.days_empty(@asking_rent, terms.rent)
          "The lower rent costs {dollars(trial.yearly_cut(@asking_rent, terms.rent))} a year"
          if days > 0 {
            ", as much as {days.with_noun("day", "days")} of standing empty."
          } else {
            "."
          }
        } else {
          "This offer keeps the full asking rent."
        }
      </p>
      if @said_no > 0 {
        <p class="cost">"The count leaves out {@said_no} who gave a final no."</p>
      }
    </div>
    <div class="building"><Windows apartment={apartment} terms={copy terms}/></div>
  </div>
}

pub view Suggestions(asking_rent: Rent, everyone: [Needs], terms: Terms, prices: Prices?, on.pick: Terms) {
  live suggestions = trial.suggestions(asking_rent, everyone, prices else Prices {})

  if @suggestions.is_empty() { return }
  <div class="suggestions" role="group" aria-label="Offers to try">
    for suggestion in @suggestions {
      offered = suggestion.terms
      <button class="plain" aria-pressed={offered == terms} on.click={on.pick(offered)}>
        <small>{suggestion.title}</small>
        <strong>
          "{dollars(offered.rent)}, "
          if offered.fixes.is_empty() {
            "no fixes"
          } else {
            "{offered.fixes.size.with_noun("fix", "fixes")}"
          }
        </strong>
        <span>"Wins back {visitors.won(offered, everyone)}"</span>
      </button>
    }
  </div>
}
