// The first screen has a card for each apartment that the user may see.
import icons { Icon }
import text_search
import ../../src/account
import ../../src/overviews
import ./apartment_card { ApartmentCard }
import ./apartment_forms { NewApartmentDialog }
import ./layout { Shell }

view HomeScreen(edit search: Text = "") at "/" in Shell {
  live apartments = await Server.overviews.list()
  live is_agent = await Server.account.is_agent()
  live found = @apartments.filter(
    it => text_search.contains("{it.listing.address} {it.landlord}", @search.trim())
  )
  var is_adding = false

  <title>"Apartments"</title>
  <header>
    <h1>
      if @is_agent { "Apartments" } else { "Your apartments" }
    </h1>
    if @is_agent {
      <div class="row">
        <input
          type="search"
          aria-label="Search"
          placeholder="Address or landlord"
          value={edit @search}
        />
        <button class="primary" on.click={@is_adding = true}>
          <Icon name={icons.plus}/>"Add an apartment"
        </button>
      </div>
    }
  </header>
  if @is_adding { <NewApartmentDialog on.close={@is_adding = false}/> }
  if @found.is_empty() {
    <p class="empty">
      if not @apartments.is_empty() {
        "No apartment matches that search."
      } else if @is_agent {
        "There are no apartments yet. Invite a landlord from People, and then add theirs."
      } else {
        "You have no apartments here yet. Ask your agent to add one, and it will appear."
      }
    </p>
  }
  <ul class="apartments">
    for apartment in @found {
      <ApartmentCard apartment={apartment}/>
    }
  </ul>
}
