// Where an agent logs a viewing, often on a phone at the door, and where they correct one.
import calls
import drafts
import editing { Draft }
import locale
import router
import widgets/dialog
import widgets/toasts
import ../../share/objections { Objection }
import ../../share/reports { Report }
import ../../src/overviews
import ../../src/viewings
import ./layout { Shell }
import ./viewing_fields { ViewingFields }

view LogViewing(id: Text) at "/apartments/{id}/log" in Shell {
  live apartment = await Server.overviews.one(id)
  var today = locale.local_date(Clock.now())
  var draft =
    Draft<Report>.blank().preset((edit new) => if @today is some(day) { new.viewed_on.set(day) })
  var removed = Draft<List<Objection>>.blank()  // Nothing is saved yet, so this stays empty.

  <title>"Log a viewing"</title>
  <form
    class="long-form"
    edits={edit @draft}
    key={id}
    on.submit={
      number = await Server.viewings.log(id, form)
      form.reset()
      toasts.show("Logged as visitor {number}.", kind: :success)
      router.push("/apartments/{id}")
    }
  >
    <hgroup><h1>"Log a viewing"</h1><p>{@apartment.listing.address}</p></hgroup>
    <drafts.Autosave name="viewing"/>
    <ViewingFields
      name={edit @draft.name}
      reach={edit @draft.reach}
      note={edit @draft.note}
      limit={edit @draft.needs.limit}
      viewed_on={edit @draft.viewed_on}
      saved={[]}
      added={edit @draft.needs.objections}
      removed={edit @removed}
      visitors={@apartment.visitors}
    />
    <footer>
      <button class="primary">"Save viewing"</button>
      <button
        type="button"
        on.click={
          form.reset()
          router.push("/apartments/{id}")
        }
      >
        "Cancel"
      </button>
    </footer>
  </form>
}

view CorrectViewing(id: Text, number: Int) at "/apartments/{id}/visitors/{number}" in Shell {
  live apartment = await Server.overviews.one(id)
  live entry = await Server.viewings.one(id, number)
  live decision = calls.deciding_on(@entry)
  var draft = Draft.of(@entry.report.uncorrected())

  action delete() {
    skip if running

    detail = "Their name and all that they said will be removed from the log."
    if await dialog.confirm(
      "Delete this viewing?",
      detail,
      accept: "Delete",
      is_destructive: true,
    ) {
      await Server.viewings.delete(id, @decision.seen)
      router.replace("/apartments/{id}")
    }
  }

  <title>"Visitor {number}"</title>
  <form
    class="long-form"
    edits={edit @draft}
    key={number}
    on.submit={
      await Server.viewings.correct(id, number, form)
      router.push("/apartments/{id}")
    }
  >
    <hgroup>
      <h1>"Visitor {number}"</h1>
      <p class="facts">
        <span>{@apartment.listing.address}</span><span>"Shown by {@entry.agent}"</span>
      </p>
    </hgroup>
    <drafts.Autosave name="viewing"/>
    <ViewingFields
      name={edit @draft.name}
      reach={edit @draft.reach}
      note={edit @draft.note}
      limit={edit @draft.needs.limit}
      viewed_on={edit @draft.viewed_on}
      saved={@entry.report.needs.objections}
      added={edit @draft.needs.added_objections}
      removed={edit @draft.needs.removed_objections}
      visitors={@apartment.visitors}
    />
    <footer>
      <button class="primary">"Save viewing"</button>
      <button
        type="button"
        on.click={
          form.reset()
          router.push("/apartments/{id}")
        }
      >
        "Cancel"
      </button>
      <button type="button" class="ghost end" on.click={delete()}>"Delete viewing"</button>
    </footer>
  </form>
}
