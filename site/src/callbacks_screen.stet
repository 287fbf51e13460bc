// Everyone whom the agents should call, for all the apartments or for one.
import icons { Icon }
import ../../src/callbacks
import ../../src/overviews { Overview }
import ./call_list { ClosedCalls, WaitingCalls }
import ./layout { Description, Shell }

view CallbacksScreen() at "/callbacks" in Shell {
  live lists = await Server.callbacks.all_waiting()
  live to_warn_of = await Server.callbacks.with_disabled_landlord()

  <title>"Callbacks"</title>
  <hgroup>
    <h1>"Callbacks"</h1>
    <p>"Visitors whom a landlord's offer leaves with no objection."</p>
  </hgroup>
  if @lists.is_empty() {
    <p class="empty">
      "There's nobody to call. Visitors appear here when an offer wins them back."
    </p>
  }
  for list in @lists {
    <article class="card stack">
      <hgroup>
        <h2><a href="/apartments/{list.id}?tab=callbacks">{list.address}</a></h2>
        <Description text={list.description}/>
      </hgroup>
      if @to_warn_of.has(list.id) { <DisabledLandlordWarning/> }
      <WaitingCalls list={list}/>
    </article>
  }
}

pub view ApartmentCallbacks(apartment: Overview) {
  live loaded = Server.callbacks.for_apartment(apartment.id)

  list = @loaded else return

  if apartment.lease is none {
    <WaitingCalls list={list}/>
    if list.offer.terms is none {
      <p class="empty">"The landlord has no offer out, so there's nobody to call."</p>
    } else if list.waiting.is_empty() {
      <p class="empty">"There's nobody left to call about this offer."</p>
    }
  }
  if not list.closed.is_empty() {
    <h2>"Closed"</h2>
    <ClosedCalls list={list}/>
  }
}

// This goes above the tabs of an apartment's screen, so it shows with the callback list too.
pub view ApartmentWarning(id: Text) {
  live to_warn_of = Server.callbacks.with_disabled_landlord()

  if @to_warn_of is some(ids) and ids.has(id) { <DisabledLandlordWarning/> }
}

view DisabledLandlordWarning() {
  <div class="alert warning">
    <Icon name={icons.triangle_alert}/>
    <div>
      <strong>"The landlord's account is disabled"</strong>
      <p>"Their offer is still out, and can be signed. An admin can withdraw it."</p>
    </div>
  </div>
}
