// One apartment. Its landlord gets the workbench, and an agent gets the log and the calls too.
import icons { Icon }
import locale
import widgets/tabs
import ../../share/money { dollars }
import ../../src/account
import ../../src/overviews { Lease, Overview }
import ./agent_buttons { AgentButtons }
import ./callbacks_screen { ApartmentCallbacks, ApartmentWarning }
import ./layout { Shell }
import ./viewing_log { ViewingLog }
import ./visitor_chart { VisitorChart }
import ./wording { terms_text }
import ./workbench { LandlordWorkbench, Workbench }

table Tab   | title: Str {
  viewings  | "Viewings"
  callbacks | "Callback list"
  offer     | "What would fill it"
}

view ApartmentScreen(id: Text, edit tab: Tab = :viewings) at "/apartments/{id}" in Shell {
  live apartment = await Server.overviews.one(id)
  live is_agent = await Server.account.is_agent()
  live is_admin = await Server.account.is_admin()
  live listing = @apartment.listing

  <title>{@listing.address}</title>
  <header>
    <hgroup>
      <h1>{@listing.address}</h1>
      <p class="facts">
        if not @listing.description.is_blank() { <span>{@listing.description}</span> }
        <span>"Asking {dollars(@listing.asking_rent)} a month"</span>
        if @is_agent { <span>"Landlord: {@apartment.landlord}"</span> }
      </p>
    </hgroup>
    if @is_agent {
      <AgentButtons apartment={@apartment} is_admin={@is_admin}/>
    }
  </header>
  if @apartment.lease is some(lease) { <LeaseNotice lease={lease}/> }
  if @apartment.is_own and @apartment.offer.is_withdrawn_by_agency {
    <WithdrawalNotice withdrawn_at={@apartment.offer.saved_at}/>
  }
  if @is_agent {
    <ApartmentWarning id={id}/>
    <tabs.Tabs
      id="parts"
      aria-label="This apartment"
      items={Tab.all}
      selected={@tab}
      on.select={@tab = value}
    >
      view label(item) { "{item.title}" }
    </tabs.Tabs>
    <tabs.Panel id="parts" class="stack">
      match @tab {
        :viewings => <ViewingLog apartment={@apartment}/>
        :callbacks => <ApartmentCallbacks apartment={@apartment}/>
        :offer => <OfferPart apartment={@apartment}/>
      }
    </tabs.Panel>
  } else {
    <OfferPart apartment={@apartment}/>
  }
}

view OfferPart(apartment: Overview) {
  if apartment.lease is some(lease) {
    <VisitorChart apartment={apartment} terms={lease.terms}/>
  } else if apartment.is_own {
    <LandlordWorkbench apartment={apartment}/>
  } else {
    <Workbench apartment={apartment} prices={none} key={apartment.offer.revision}/>
  }
}

view LeaseNotice(lease: Lease) {
  <div class="alert success">
    <Icon name={icons.key_round}/>
    <div>
      <strong>"Leased to visitor {lease.visitor} on {locale.moment_date(lease.signed_at)}"</strong>
      <p>{terms_text(lease.terms)}</p>
    </div>
  </div>
}

view WithdrawalNotice(withdrawn_at: Moment) {
  <div class="alert warning">
    <Icon name={icons.info}/>
    <div>
      <strong>"The agency withdrew your offer on {locale.moment_date(withdrawn_at)}"</strong>
      <p>"Nobody is called until you save another."</p>
    </div>
  </div>
}
