// A row for each visitor, with a dot at their limit, a line at the rent, and their objections.
import icons { Icon }
import locale
import ../../share/matching { Terms, stretched }
import ../../share/money { dollars }
import ../../share/objections { is_fixable }
import ../../share/pricing { Prices }
import ../../share/visitors { Visitor }
import ../../src/overviews { Overview }
import ./standings { Standing, outlook_of, standing_of }

// Limits are close together, so the scale spans just those and the asking rent, with a margin.
data Scale { low: Int, high: Int }

fn Scale.new(apartment: Overview) -> Scale {
  var scale = Scale { low: apartment.listing.asking_rent, high: apartment.listing.asking_rent }
  for visitor in apartment.visitors {
    scale.low = min(scale.low, visitor.needs.limit)
    scale.high = max(scale.high, visitor.needs.limit)
  }

  Scale { low: scale.low - 75, high: scale.high + 25 }
}

fn Scale.percent(self, amount: Int) -> Int {
  (100 * (amount - @low) / (@high - @low)).clamp(0, 100)
}

pub view VisitorChart(
  apartment: Overview,
  terms: Terms,
  prices: Prices = Prices {},
  on.pick: Terms,
) {
  live scale = Scale(apartment)

  <div>
    <hgroup>
      <h2>"What stands in each visitor's way"</h2>
      <p>"A dot is the most they'd pay, and the line is a rent of {dollars(terms.rent)}."</p>
    </hgroup>
    if apartment.visitors.is_empty() {
      <p class="empty">"Visitors will appear here as their viewings are logged."</p>
    }
    <ul>
      for visitor in apartment.visitors.sorted_by(it => -it.needs.limit) {
        standing = standing_of(visitor, apartment.lease, terms)
        <li class="visitor" class.won={standing.is_won()}>
          <div class="two-lines">
            <strong>"Visitor {visitor.number}"</strong>
            <small>{locale.date(visitor.viewed_on)}</small>
          </div>
          <Limit limit={visitor.needs.limit} rent={terms.rent} scale={@scale}/>
          <Obstacles visitor={visitor} terms={terms}/>
          <div class="standing">
            <StandingLabel
              visitor={visitor}
              standing={standing}
              prices={prices}
              on.stretch={on.pick(stretched(terms, visitor.needs))}
            />
          </div>
        </li>
      }
    </ul>
  </div>
}

view Limit(limit: Int, rent: Int, scale: Scale) {
  <div class="limit" class.is-within={rent <= limit}>
    <span class="number">{dollars(limit)}</span>
    <div class="track">
      <div class="reach" style.width="{scale.percent(limit)}%"></div>
      <div class="rent-line" style.left="{scale.percent(rent)}%"></div>
    </div>
  </div>
}

view Obstacles(visitor: Visitor, terms: Terms) {
  <div class="tags">
    if terms.rent > visitor.needs.limit {
      <span class="badge warning">"{dollars(terms.rent - visitor.needs.limit)} too high"</span>
    }
    for objection in visitor.needs.objections {
      if terms.fixes.has(objection) {
        <span class="badge"><s>{objection}</s><span class="sr-only">" (fixed)"</span></span>
      } else {
        <span class={if is_fixable(objection) { "badge warning" } else { "badge danger" }}>
          {objection}
        </span>
      }
    }
  </div>
}

view StandingLabel(visitor: Visitor, standing: Standing, prices: Prices, on.stretch) {
  match standing {
    :signed => <span class="yes"><Icon name={icons.key_round}/>"Signed"</span>
    :said_no => <span class="muted">"Final no"</span>
    :too_late => {}
    :won_back => <span class="yes"><Icon name={icons.check}/>"Won back"</span>
    :not_won => match outlook_of(visitor.needs, prices) {
      :cant_be_fixed => <span class="muted">"Can't be won"</span>
      :needs_a_marked_fix => <span class="muted wont-do">"Needs a fix you won't do"</span>
      :winnable => <button
        class="small"
        aria-label="Meet needs of visitor {visitor.number}"
        on.click={on.stretch()}
      >
        "Meet needs"
      </button>
    }
  }
}
