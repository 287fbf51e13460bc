// The dialog in which a landlord prices a fix, or marks it as one that they won't do.
import editing { Draft }
import icons { Icon }
import widgets/dialog
import ../../share/objections { Objection, fix_for }
import ../../share/pricing { Price }
import ../../src/prices
import ./layout { DollarField }

pub view PriceDialog(id: Text, fix: Objection, price: Price, on.mark, on.close) {
  var draft = Draft.of(price)

  <dialog.Dialog aria-label="Price a fix" on.close={on.close()}>
    <hgroup><h2>{fix_for(fix)}</h2><p><Icon name={icons.lock}/>" Only you see this."</p></hgroup>
    <form
      edits={edit @draft}
      key={fix}
      on.submit={
        await Server.prices.set(id, fix, form)
        if @draft.wont_do.value() == true { on.mark() }
        on.close()
      }
    >
      <DollarField label="One-off cost" unit="once" value={edit @draft.once}/>
      <DollarField label="Monthly cost" unit="a month" value={edit @draft.monthly}/>
      <small class="muted">"Enter 0 if it's free. With both boxes empty, it's unpriced."</small>
      <label><input type="checkbox" checked={edit @draft.wont_do}/>"Won't do"</label>
      <footer>
        <button class="primary">"Save"</button>
        <button type="button" on.click={on.close()}>"Cancel"</button>
      </footer>
    </form>
  </dialog.Dialog>
}
