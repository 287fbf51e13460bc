// Where an agent logs a viewing, often on a phone at the door, and where they correct one. Each
// has a form of its own, since one edits a Report and the other a Correction.
import calls
import drafts
import editing { Draft }
import locale
import router
import widgets/dialog
import widgets/toasts
import ../../share/reports { Report }
import ../../src/overviews
import ../../src/viewings
import ./layout { Shell }
import ./objection_fields { CorrectedObjections, NewObjections }
import ./viewing_fields { SaveOrCancel, WhatStandsInTheWay, WhoCame }

view LogViewing(id: Text) at "/apartments/{id}/log" in Shell {
  live apartment = await Server.overviews.one(id)
  var today = locale.local_date(Clock.now())
  var draft =
    Draft<Report>.blank().preset((edit new) => if @today is some(day) { new.viewed_on.set(day) })

  <title>"Log a viewing"</title>
  <form
    class="long-form"
    edits={edit @draft}
    key={id}
    on.submit={
      number = await Server.viewings.log(id, form)
      form.reset()
      toasts.show("Logged as visitor {number}.", kind: :success)
      router.push("/apartments/{id}")
    }
  >
    <hgroup><h1>"Log a viewing"</h1><p>{@apartment.listing.address}</p></hgroup>
    <drafts.Autosave name="viewing"/>
    <WhoCame name={edit @draft.name} reach={edit @draft.reach} note={edit @draft.note}/>
    <WhatStandsInTheWay limit={edit @draft.needs.limit} viewed_on={edit @draft.viewed_on}>
      <NewObjections added={edit @draft.needs.objections} visitors={@apartment.visitors}/>
    </WhatStandsInTheWay>
    <footer><SaveOrCancel id={id}/></footer>
  </form>
}

view CorrectViewing(id: Text, number: Int) at "/apartments/{id}/visitors/{number}" in Shell {
  live apartment = await Server.overviews.one(id)
  live entry = await Server.viewings.one(id, number)
  live decision = calls.deciding_on(@entry)
  var draft = Draft.of(@entry.report.uncorrected())

  action delete() {
    skip if running

    detail = "Their name and all that they said will be removed from the log."
    if await dialog.confirm(
      "Delete this viewing?",
      detail,
      accept: "Delete",
      is_destructive: true,
    ) {
      await Server.viewings.delete(id, @decision.seen)
      router.replace("/apartments/{id}")
    }
  }

  <title>"Visitor {number}"</title>
  <form
    class="long-form"
    edits={edit @draft}
    key={number}
    on.submit={
      await Server.viewings.correct(id, number, form)
      router.push("/apartments/{id}")
    }
  >
    <hgroup>
      <h1>"Visitor {number}"</h1>
      <p class="facts">
        <span>{@apartment.listing.address}</span><span>"Shown by {@entry.agent}"</span>
      </p>
    </hgroup>
    <drafts.Autosave name="viewing"/>
    <WhoCame name={edit @draft.name} reach={edit @draft.reach} note={edit @draft.note}/>
    <WhatStandsInTheWay limit={edit @draft.needs.limit} viewed_on={edit @draft.viewed_on}>
      <CorrectedObjections
        saved={@entry.report.needs.objections}
        added={edit @draft.needs.added_objections}
        removed={edit @draft.needs.removed_objections}
        visitors={@apartment.visitors}
      />
    </WhatStandsInTheWay>
    <footer>
      <SaveOrCancel id={id}/>
      <button type="button" class="ghost end" on.click={delete()}>"Delete viewing"</button>
    </footer>
  </form>
}
