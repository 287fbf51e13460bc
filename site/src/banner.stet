// The banner over the workbench, which says how many visitors an offer wins and what it costs.
import ../../share/matching { Terms }
import ../../share/money { Rent, dollars }
import ../../share/pricing { Prices }
import ../../share/visitors
import ../../src/overviews { Overview }
import ./costs
import ./windows { Windows }
import ./wording { fixes_text, total_text, visitor_count }

// `prices` is none for an agent.
pub view Banner(apartment: Overview, terms: Terms, prices: Prices?) {
  live everyone = visitors.prospects(apartment.visitors)
  live said_no = apartment.visitors.size - @everyone.size
  live asking_rent = apartment.listing.asking_rent

  <div class="banner">
    <div class="words">
      <p class="count" role="status">
        if apartment.visitors.is_empty() {
          "Nobody has seen this apartment yet"
        } else {
          <strong>"{visitors.won(terms, @everyone)}"</strong>
          " of {visitor_count(@everyone.size)} would have no objection left"
        }
      </p>
      if prices is some(saved) {
        <FirstYearCost asking_rent={@asking_rent} terms={terms} prices={saved}/>
      } else {
        <RentCost asking_rent={@asking_rent} rent={terms.rent}/>
      }
      if @said_no > 0 {
        <p class="cost">"The count leaves out {@said_no} who gave a final no."</p>
      }
    </div>
    <div class="building">
      <Windows apartment={apartment} terms={copy terms} shrinks_to_fit={true}/>
    </div>
  </div>
}

const no_cut = "This offer keeps the full asking rent."

view FirstYearCost(asking_rent: Rent, terms: Terms, prices: Prices) {
  live bill = costs.bill(asking_rent, terms, prices)

  <p class="cost total">"First-year cost: " <strong>{total_text(@bill)}</strong></p>
  <p class="cost">
    if terms.rent == asking_rent and terms.fixes.is_empty() {
      {no_cut}
    } else {
      "{dollars(@bill.rent)} in rent and {dollars(@bill.fixes)} in fixes"
      "{as_days_empty(asking_rent, @bill.total())}."
    }
  </p>
  if not @bill.unpriced.is_empty() {
    <p class="cost unpriced">"Unpriced: {fixes_text(@bill.unpriced)}"</p>
  }
}

view RentCost(asking_rent: Rent, rent: Rent) {
  live cut = costs.yearly_cut(asking_rent, rent)

  <p class="cost">
    if rent < asking_rent {
      "The lower rent costs {dollars(@cut)} a year{as_days_empty(asking_rent, @cut)}."
    } else {
      {no_cut}
    }
  </p>
}

fn as_days_empty(asking_rent: Rent, cost: Int) -> Text {
  days = costs.days_empty(asking_rent, cost)
  if days > 0 {
    ", as much as {days.with_noun("day", "days")} of standing empty"
  } else {
    ""
  }
}
