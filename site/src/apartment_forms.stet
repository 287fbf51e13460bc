// The dialogs in which an agent adds an apartment or changes one.
import editing { Draft }
import router
import text_search
import widgets/combobox
import widgets/dialog
import ../../src/apartments { Listing }
import ../../src/people
import ./layout { Field, RentField }

pub view NewApartmentDialog(on.close) {
  var draft = Draft<Listing>.blank()

  <dialog.Dialog aria-label="New apartment" on.close={on.close()}>
    <h2>"New apartment"</h2>
    <form
      edits={edit @draft}
      key={1}
      on.submit={
        id = await Server.apartments.add(form)
        router.push("/apartments/{id}")
      }
    >
      <ListingFields listing={edit @draft}/>
      <LandlordField/>
      <footer>
        <button class="primary">"Add apartment"</button>
        <button type="button" on.click={on.close()}>"Cancel"</button>
      </footer>
    </form>
  </dialog.Dialog>
}

pub view ListingDialog(id: Text, listing: Listing, on.close) {
  var draft = Draft.of(listing)

  <dialog.Dialog aria-label="Edit the listing" on.close={on.close()}>
    <h2>"Edit the listing"</h2>
    <form
      edits={edit @draft}
      key={id}
      on.submit={
        await Server.apartments.update(id, form)
        on.close()
      }
    >
      <ListingFields listing={edit @draft}/>
      <footer>
        <button class="primary">"Save"</button>
        <button type="button" on.click={on.close()}>"Cancel"</button>
      </footer>
    </form>
  </dialog.Dialog>
}

pub view LandlordDialog(id: Text, on.close) {
  <dialog.Dialog aria-label="Change the landlord" on.close={on.close()}>
    <h2>"Change the landlord"</h2>
    <form
      on.submit={
        await Server.apartments.reassign(id, form)
        on.close()
      }
    >
      <LandlordField/>
      <footer>
        <button class="primary">"Save"</button>
        <button type="button" on.click={on.close()}>"Cancel"</button>
      </footer>
    </form>
  </dialog.Dialog>
}

view ListingFields(edit listing: Draft<Listing>) {
  <Field label="Address" value={edit @listing.address} required autocomplete="off"/>
  <Field
    label="Description"
    value={edit @listing.description}
    placeholder="Two bedrooms, third floor"
  />
  <RentField label="Asking rent" value={edit @listing.asking_rent}/>
}

// Anyone can join under any name, so each option also has the address that they've confirmed.
view LandlordField() {
  var typed = ""
  live everyone = Server.people.list()
  live options = @everyone.map(list => {
    list
      .filter(person => person.role is :landlord and not person.is_disabled)
      .map(person => combobox.Option { value: person.id, label: "{person.name} ({person.email})" })
      .filter(option => text_search.contains(option.label, @typed))
  })

  <div>
    <label>
      "Landlord"
      <combobox.SearchableSelect
        name="landlord_id"
        aria-label="Landlord"
        placeholder="Search by name or email"
        options={@options}
        no_options="Nobody matches. Invite them from People."
        on.search={@typed = value}
        required
      />
      <small>"They'll see its viewings, without names, and make its offers."</small>
    </label>
  </div>
}
