// An apartment at a glance: how far along it is, and what most stands in the way.
import ../../share/money { dollars }
import ../../share/visitors
import ../../src/overviews { Overview }
import ./layout { Description }
import ./trial { Obstacle }
import ./windows { Windows }
import ./wording { terms_text, visitor_count }

pub view ApartmentCard(apartment: Overview) {
  <li class="card">
    <div class="facade">
      if apartment.visitors.is_empty() { "No viewings yet" }
      <Windows apartment={apartment} terms={apartment.offer.terms}/>
    </div>
    <div class="about">
      <hgroup>
        <h2><a href="/apartments/{apartment.id}">{apartment.listing.address}</a></h2>
        <Description text={apartment.listing.description}/>
        <p class="facts">
          <span>"Asking {dollars(apartment.listing.asking_rent)}"</span>
          <span>{visitor_count(apartment.visitors.size)}</span>
          if not apartment.is_own { <span>{apartment.landlord}</span> }
        </p>
      </hgroup>
      <div class="progress"><Progress apartment={apartment}/></div>
    </div>
  </li>
}

view Progress(apartment: Overview) {
  live everyone = visitors.prospects(apartment.visitors)

  if apartment.lease is some(lease) {
    <span class="badge success">"Leased"</span>
    <p>{terms_text(lease.terms)}</p>
  } else if apartment.offer.terms is some(terms) {
    <span class="badge warning">"Offer out, {visitors.won(terms, @everyone)} to call"</span>
    <p>{terms_text(terms)}</p>
  } else {
    <span class="badge">"No offer"</span>
    if trial.main_obstacle(apartment.listing.asking_rent, @everyone) is some((obstacle, count)) {
      <p>"Biggest obstacle: {obstacle_text(obstacle)}, for {visitor_count(count)}"</p>
    }
  }
}

fn obstacle_text(obstacle: Obstacle) -> Text {
  match obstacle {
    :rent => "The rent"
    :objection(words) => words
  }
}
