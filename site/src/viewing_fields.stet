// What the forms for logging and correcting a viewing share.
import editing { Draft }
import icons { Icon }
import router
import time
import ../../share/contacts { Name, Note, Reach }
import ../../share/money { Rent }
import ./layout { Field, RentField }

pub view WhoCame(edit name: Draft<Name>, edit reach: Draft<Reach>, edit note: Draft<Note>) {
  <div class="card stack">
    <hgroup><h2>"Who came"</h2><p><Icon name={icons.lock}/>" Only agents see this."</p></hgroup>
    <div class="pair">
      <Field label="Name" value={edit @name} required autocomplete="off"/>
      <Field label="Phone or email" value={edit @reach} required autocomplete="off"/>
    </div>
    <div>
      <label>
        "Private note"
        <textarea value={edit @note} placeholder="When to call, who they'd live with"></textarea>
      </label>
    </div>
  </div>
}

// `children` has the fields for the objections.
pub view WhatStandsInTheWay(
  edit limit: Draft<Rent>,
  edit viewed_on: Draft<time.Date>,
  children: view(),
) {
  <div class="card stack">
    <hgroup>
      <h2>"What stands in the way"</h2>
      <p><Icon name={icons.eye}/>" The landlord sees this, so leave names out."</p>
    </hgroup>
    <div class="pair">
      <RentField label="The most they'd pay" value={edit @limit}/>
      <Field label="Viewed on" type="date" value={edit @viewed_on} required/>
    </div>
    children()
  </div>
}

// Cancel resets the form, or its draft would be back when it next opened.
pub view SaveOrCancel(id: Text) {
  <button class="primary">"Save viewing"</button>
  <button
    type="button"
    on.click={
      form.reset()
      router.push("/apartments/{id}")
    }
  >
    "Cancel"
  </button>
}
