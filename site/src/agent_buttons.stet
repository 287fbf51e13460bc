// What an agent can do to an apartment, from the top of its screen.
import calls
import icons { Icon }
import router
import widgets/dialog
import widgets/menus
import ../../src/apartments
import ../../src/overviews { Overview }
import ./apartment_forms { LandlordDialog, ListingDialog }

type Editing = listing | landlord

pub view AgentButtons(apartment: Overview, is_admin: Bool) {
  live decision = calls.deciding_on(apartment)
  var editing: Editing? = none

  action delete() {
    skip if running

    detail = "Its viewings, its offer and any lease will be removed for good."
    if await dialog.confirm(
      "Delete {apartment.listing.address}?",
      detail,
      accept: "Delete",
      is_destructive: true,
    ) {
      await Server.apartments.delete(@decision.seen)
      router.replace("/")
    }
  }

  <div class="row">
    if apartment.lease is none {
      <a class="button primary" href="/apartments/{apartment.id}/log">
        <Icon name={icons.plus}/>"Log a viewing"
      </a>
    }
    <menus.Menu class="icon" aria-label="More">
      view label() { <Icon name={icons.ellipsis}/> }
      <menus.MenuItem on.click={@editing = :listing}>"Edit listing"</menus.MenuItem>
      if is_admin {
        <menus.MenuItem on.click={@editing = :landlord}>"Change landlord"</menus.MenuItem>
      }
      <menus.MenuItem on.click={delete()}>"Delete apartment"</menus.MenuItem>
    </menus.Menu>
  </div>
  if @editing is some(:listing) {
    <ListingDialog id={apartment.id} listing={apartment.listing} on.close={@editing = none}/>
  } else if @editing is some(:landlord) {
    <LandlordDialog id={apartment.id} on.close={@editing = none}/>
  }
}
