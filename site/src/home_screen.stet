// The first screen has a card for each apartment that the user may see.
import ../../share/money { dollars }
import ../../src/overviews { Overview }
import ./layout { Shell }

view HomeScreen() at "/" in Shell {
  live apartments = await Server.overviews.list()

  <title>"Apartments"</title>
  <h1>"Apartments"</h1>
  <ul class="apartments">
    for apartment in @apartments { <ApartmentCard apartment={apartment}/> }
  </ul>
}

view ApartmentCard(apartment: Overview) {
  <li class="card">
    <h2>{apartment.listing.address}</h2>
    <p>{dollars(apartment.listing.asking_rent)}</p>
  </li>
}
