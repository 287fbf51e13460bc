// One apartment.
import icons { Icon }
import widgets/menus
import ../../share/money { dollars }
import ../../src/account
import ../../src/overviews { Overview }
import ./apartment_forms { ListingDialog }
import ./layout { Shell }
import ./viewing_log { ViewingLog }

view ApartmentScreen(id: Text) at "/apartments/{id}" in Shell {
  live apartment = await Server.overviews.one(id)
  live is_agent = await Server.account.is_agent()
  live listing = @apartment.listing

  <title>{@listing.address}</title>
  <header>
    <hgroup>
      <h1>{@listing.address}</h1>
      <p class="facts">
        if not @listing.description.is_blank() { <span>{@listing.description}</span> }
        <span>"Asking {dollars(@listing.asking_rent)} a month"</span>
        if @is_agent { <span>"Landlord: {@apartment.landlord}"</span> }
      </p>
    </hgroup>
    if @is_agent { <AgentButtons apartment={@apartment}/> }
  </header>
  if @is_agent { <ViewingLog id={id}/> }
}

view AgentButtons(apartment: Overview) {
  var is_editing = false

  <div class="row">
    <a class="button primary" href="/apartments/{apartment.id}/log">
      <Icon name={icons.plus}/>"Log a viewing"
    </a>
    <menus.Menu class="icon" aria-label="More">
      view label() { <Icon name={icons.ellipsis}/> }
      <menus.MenuItem on.click={@is_editing = true}>"Edit listing"</menus.MenuItem>
    </menus.Menu>
  </div>
  if @is_editing {
    <ListingDialog id={apartment.id} listing={apartment.listing} on.close={@is_editing = false}/>
  }
}
