// The two things that a landlord can concede.
import ../../share/matching { Needs }
import ../../share/money { Rent, dollars }
import ../../share/objections { Objection, fix_for, is_fixable }
import ../../share/pricing { Prices }
import ./copy_menu { CopyMenu }
import ./layout { RentField }
import ./price_form { PriceDialog }
import ./trial { Hurdle }
import ./wording { price_text }

pub view RentPicker(edit rent: Rent?, asking_rent: Rent, everyone: [Needs]) {
  // The slider reaches past the lowest limit, by whole steps from the asking rent.
  live lowest_limit = min(asking_rent, everyone.map(needs => needs.limit).min() else asking_rent)
  live floor =
    asking_rent - min(((asking_rent - @lowest_limit) / 100 + 1) * 100, (asking_rent - 1) / 5 * 5)

  <div class="rent">
    <RentField label="Rent" value={edit @rent}/>
    <input
      type="range"
      aria-label="Slide the rent"
      min={@floor}
      max={asking_rent}
      step="5"
      value={Int(@rent else asking_rent)}
      on.input={@rent = Rent.of(value)}
    />
    <small class="ends">
      <span>{dollars(@floor)}</span><span>"Asking {dollars(asking_rent)}"</span>
    </small>
    if not (@rent is some(rent) and rent <= asking_rent) {
      <small class="danger" role="alert">
        "Enter a whole number of dollars, up to {dollars(asking_rent)}."
      </small>
    }
  </div>
}

// `prices` is none for an agent.
pub view FixPicker(id: Text, edit fixes: List<Objection>, hurdles: [Hurdle], prices: Prices?) {
  live fixable = hurdles.filter(hurdle => is_fixable(hurdle.objection))
  var being_priced: Objection? = none

  fn set_fixed(objection: Objection, is_fixed: Bool) {
    @fixes.retain(it => it != objection)
    if is_fixed { @fixes.push(objection) }
  }

  <fieldset>
    <legend>"Fixes"</legend>
    if prices is not none {
      <div class="copy"><CopyMenu id={id} on.mark={set_fixed(value, false)}/></div>
    }
    if @fixable.is_empty() { <p class="muted">"Nobody has raised anything to fix."</p> }
    for hurdle in @fixable {
      fix = hurdle.objection
      price = prices?.for_fix(fix)
      is_marked = price?.wont_do == true
      <div class="fix">
        <label>
          <input
            type="checkbox"
            aria-label={fix_for(fix)}
            checked={@fixes.has(fix)}
            disabled={is_marked and not @fixes.has(fix)}
            on.change={set_fixed(fix, checked)}
          />
          <span class="two-lines">
            <span class="fix-name">{fix_for(fix)}</span>
            <small>"Raised by {hurdle.raised_by}"</small>
          </span>
          if hurdle.gain > 0 and not is_marked {
            <span class="badge success">"Wins {hurdle.gain}"</span>
          }
        </label>
        if price is some(saved) {
          <button
            class="link price"
            aria-label="{price_text(saved)}: {fix_for(fix)}"
            on.click={@being_priced = fix}
          >
            {price_text(saved)}
          </button>
        }
        if is_marked and @fixes.has(fix) {
          <small class="danger" role="alert">
            "You won't do this. Untick it to save an offer."
          </small>
        }
      </div>
    }
  </fieldset>
  if @being_priced is some(fix) and prices is some(saved) {
    <PriceDialog
      id={id}
      fix={fix}
      price={saved.for_fix(fix)}
      on.mark={set_fixed(fix, false)}
      on.close={@being_priced = none}
    />
  }
}
