// Where a landlord tries out an offer and saves it. An agent can try one too, but not save it.
import calls
import widgets/dialog
import widgets/relative_time { RelativeTime }
import widgets/toasts
import ../../share/matching { Terms, tidied }
import ../../share/money { Rent }
import ../../share/pricing { Prices }
import ../../share/visitors
import ../../src/offers
import ../../src/overviews { Overview }
import ../../src/prices
import ./banner { Banner }
import ./cheapest_offer { CheapestOffer }
import ./offer_controls { FixPicker, RentPicker }
import ./suggestions { Suggestions }
import ./trial
import ./visitor_chart { VisitorChart }
import ./wording { terms_text, visitor_count }

// Only a landlord's page asks for the prices, since anyone else would be refused.
pub view LandlordWorkbench(apartment: Overview) {
  live latest = Server.prices.list(apartment.id)
  live loaded = calls.keep_previous(@latest)

  if @loaded.value is some(saved) {
    <Workbench apartment={apartment} prices={saved} key={apartment.offer.revision}/>
  } else if @latest.failure is some(failure) {
    <p class="alert danger">{failure.message}</p>
  } else {
    <p class="empty" aria-busy="true">"Loading your prices…"</p>
  }
}

// Give this the offer's revision as its key, so that it starts again from each offer that's saved.
// `prices` is none for an agent.
pub view Workbench(apartment: Overview, prices: Prices?) {
  live asking_rent = apartment.listing.asking_rent
  live saved = apartment.offer.terms else Terms { rent: @asking_rent, fixes: [] }
  var rent: Rent? = @saved.rent
  var fixes = @saved.fixes

  // A fix can be ticked here, and then marked in another window.
  live unmarked = @fixes.filter(fix => prices?.rules_out(fix) != true)
  live is_valid = @rent is some(rent) and rent <= @asking_rent and @unmarked == @fixes
  live terms = tidied(Terms { rent: min(@rent else @asking_rent, @asking_rent), fixes: @unmarked })
  live everyone = visitors.prospects(apartment.visitors)

  fn try_out(chosen: Terms) {
    @rent = chosen.rent
    @fixes = chosen.fixes
  }

  <div class="workbench">
    <div class="banner-area"><Banner apartment={apartment} terms={@terms} prices={prices}/></div>
    <div class="card stack controls">
      <div class="row">
        <h2>"Try an offer"</h2>
        <button
          class="link end"
          disabled={@is_valid and @terms == @saved}
          on.click={try_out(@saved)}
        >
          "Start over"
        </button>
      </div>
      <RentPicker rent={edit @rent} asking_rent={@asking_rent} everyone={@everyone}/>
      <FixPicker
        id={apartment.id}
        prices={prices}
        fixes={edit @fixes}
        hurdles={trial.hurdles(@terms, @everyone, also: @saved.fixes + @fixes)}
      />
      <OfferButtons apartment={apartment} terms={@terms} is_valid={@is_valid}/>
    </div>
    <div class="stack details">
      if prices is some(known) {
        <CheapestOffer
          asking_rent={@asking_rent}
          everyone={@everyone}
          prices={known}
          on.pick={try_out(value)}
        />
      }
      <Suggestions
        asking_rent={@asking_rent}
        everyone={@everyone}
        terms={@terms}
        prices={prices}
        on.pick={try_out(value)}
      />
      <VisitorChart
        apartment={apartment}
        terms={@terms}
        prices={prices else Prices {}}
        on.pick={try_out(value)}
      />
    </div>
  </div>
}

view OfferButtons(apartment: Overview, terms: Terms, is_valid: Bool) {
  live offer = apartment.offer
  live decision = calls.deciding_on(@offer.revision)
  live won = visitors.won(terms, visitors.prospects(apartment.visitors))

  fn save() {
    news = if @won == 0 {
      "Offer saved. It gives your agent nobody to call yet."
    } else {
      "Offer saved. Your agent has {visitor_count(@won)} to call."
    }

    await Server.offers.save(apartment.id, @decision.seen, terms)
    toasts.show(news, kind: :success)
  }

  fn withdraw() {
    detail = "Your agent won't be able to record a lease on these terms."
    if await dialog.confirm(
      "Withdraw your offer?",
      detail,
      accept: "Withdraw it",
      is_destructive: true,
    ) {
      await Server.offers.withdraw(apartment.id, @decision.seen)
    }
  }

  if apartment.is_own {
    <button
      class="primary"
      disabled={not is_valid or @offer.terms == terms}
      on.click={await save()}
    >
      "Save this offer"
    </button>
  } else {
    <p class="muted">"Only {apartment.landlord} can save an offer."</p>
  }
  <div class="saved-offer">
    if @offer.terms is some(offered) {
      <small>"Offered " <RelativeTime at={@offer.saved_at} is_past={true}/></small>
      <p>{terms_text(offered)}</p>
      if apartment.is_own {
        <button class="link" on.click={await withdraw()}>"Withdraw"</button>
      }
    } else {
      <small>"Nobody is called until an offer is saved."</small>
    }
  </div>
}
