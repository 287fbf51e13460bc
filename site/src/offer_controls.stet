// The two things that a landlord can concede.
import ../../share/matching { Needs }
import ../../share/money { Rent, dollars }
import ../../share/objections { Objection, fix_for, is_fixable }
import ./layout { RentField }
import ./trial { Hurdle }

pub view RentPicker(edit rent: Rent?, asking_rent: Rent, everyone: [Needs]) {
  // The slider reaches past the lowest limit, by whole steps from the asking rent.
  live lowest_limit = min(asking_rent, everyone.map(needs => needs.limit).min() else asking_rent)
  live floor =
    asking_rent - min(((asking_rent - @lowest_limit) / 100 + 1) * 100, (asking_rent - 1) / 5 * 5)

  <div class="rent">
    <RentField label="Rent" value={edit @rent}/>
    <input
      type="range"
      aria-label="Slide the rent"
      min={@floor}
      max={asking_rent}
      step="5"
      value={Int(@rent else asking_rent)}
      on.input={@rent = Rent.of(value)}
    />
    <small class="ends">
      <span>{dollars(@floor)}</span><span>"Asking {dollars(asking_rent)}"</span>
    </small>
    if not (@rent is some(rent) and rent <= asking_rent) {
      <small class="danger" role="alert">
        "Enter a whole number of dollars, up to {dollars(asking_rent)}."
      </small>
    }
  </div>
}

pub view FixPicker(edit fixes: List<Objection>, hurdles: [Hurdle]) {
  live fixable = hurdles.filter(hurdle => is_fixable(hurdle.objection))

  fn set_fixed(objection: Objection, is_fixed: Bool) {
    @fixes.retain(it => it != objection)
    if is_fixed { @fixes.push(objection) }
  }

  <fieldset>
    <legend>"Fixes"</legend>
    if @fixable.is_empty() { <p class="muted">"Nobody has raised anything to fix."</p> }
    for hurdle in @fixable {
      <label class="fix">
        <input
          type="checkbox"
          aria-label={fix_for(hurdle.objection)}
          checked={@fixes.has(hurdle.objection)}
          on.change={set_fixed(hurdle.objection, checked)}
        />
        <span class="two-lines">
          <span class="fix-name">{fix_for(hurdle.objection)}</span>
          <small>"Raised by {hurdle.raised_by}"</small>
        </span>
        if hurdle.gain > 0 { <span class="badge success">"Wins {hurdle.gain}"</span> }
      </label>
    }
  </fieldset>
}
