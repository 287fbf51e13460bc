// What an agent can do to an apartment, from the top of its screen.
import calls
import icons { Icon }
import router
import widgets/dialog
import widgets/menus
import widgets/toasts
import ../../share/fingerprints { fingerprint }
import ../../src/apartments
import ../../src/offers
import ../../src/overviews { Overview }
import ./apartment_forms { LandlordDialog, ListingDialog }
import ./wording { terms_text }

type Editing = listing | landlord

pub view AgentButtons(apartment: Overview, is_admin: Bool) {
  live decision = calls.deciding_on(fingerprint(apartment))
  live offer_decision = calls.deciding_on(apartment.offer.revision)
  var editing: Editing? = none

  action withdraw_offer() {
    skip if running

    terms = apartment.offer.terms else return
    if await dialog.confirm(
      "Withdraw {apartment.landlord}'s offer?",
      "The offer: {terms_text(terms)}. Its callbacks will stop, and only the landlord can save another.",
      accept: "Withdraw it",
      is_destructive: true,
    ) {
      await Server.offers.withdraw(apartment.id, @offer_decision.seen)
      toasts.show("Offer withdrawn.", kind: :success)
    }
  }

  action delete() {
    skip if running

    detail = "Its viewings, its offer and any lease will be removed for good."
    if await dialog.confirm(
      "Delete {apartment.listing.address}?",
      detail,
      accept: "Delete",
      is_destructive: true,
    ) {
      await Server.apartments.delete(apartment.id, @decision.seen)
      router.replace("/")
    }
  }

  <div class="row">
    if apartment.lease is none {
      <a class="button primary" href="/apartments/{apartment.id}/log">
        <Icon name={icons.plus}/>"Log a viewing"
      </a>
    }
    <menus.Menu class="icon" aria-label="More">
      view label() { <Icon name={icons.ellipsis}/> }
      <menus.MenuItem on.click={@editing = :listing}>"Edit listing"</menus.MenuItem>
      if is_admin {
        if apartment.offer.terms is not none and apartment.lease is none {
          <menus.MenuItem on.click={withdraw_offer()}>"Withdraw offer"</menus.MenuItem>
        }
        <menus.MenuItem on.click={@editing = :landlord}>"Change landlord"</menus.MenuItem>
      }
      <menus.MenuItem on.click={delete()}>"Delete apartment"</menus.MenuItem>
    </menus.Menu>
  </div>
  if @editing is some(:listing) {
    <ListingDialog id={apartment.id} listing={apartment.listing} on.close={@editing = none}/>
  } else if @editing is some(:landlord) {
    <LandlordDialog id={apartment.id} on.close={@editing = none}/>
  }
}
