// A viewing's fields, in two groups: what stays with the agents, and what the landlord sees.
import editing { Draft }
import icons { Icon }
import text_search
import widgets/combobox { MultiSelect, Option }
import ../../share/objections { checklist, on_checklist }
import ../../share/visitors { Visitor }
import ../../src/viewings { Report }
import ./layout { Field, RentField }

pub view ViewingFields(edit report: Draft<Report>, visitors: [Visitor]) {
  <div class="card stack">
    <hgroup><h2>"Who came"</h2><p><Icon name={icons.lock}/>" Only agents see this."</p></hgroup>
    <div class="pair">
      <Field label="Name" value={edit @report.name} required autocomplete="off"/>
      <Field label="Phone or email" value={edit @report.reach} required autocomplete="off"/>
    </div>
    <div>
      <label>
        "Private note"
        <textarea
          value={edit @report.note}
          placeholder="When to call, who they'd live with"
        ></textarea>
      </label>
    </div>
  </div>
  <div class="card stack">
    <hgroup>
      <h2>"What stands in the way"</h2>
      <p><Icon name={icons.eye}/>" The landlord sees this, so leave names out."</p>
    </hgroup>
    <div class="pair">
      <RentField label="The most they'd pay" value={edit @report.needs.limit}/>
      <Field label="Viewed on" type="date" value={edit @report.viewed_on} required/>
    </div>
    <Checklist report={edit @report}/>
    <OtherObjections report={edit @report} visitors={visitors}/>
  </div>
}

view Checklist(edit report: Draft<Report>) {
  for group in checklist key group.title {
    <fieldset>
      <legend>{group.title}</legend>
      <div class="ticks">
        for item in group.items key item.objection {
          <label>
            <input type="checkbox" value={item.objection} checked={edit @report.needs.objections}/>
            {item.objection}
          </label>
        }
      </div>
    </fieldset>
  }
}

// This offers what earlier visitors raised, so that one problem isn't worded in two ways.
view OtherObjections(edit report: Draft<Report>, visitors: [Visitor]) {
  var typed = ""
  live chosen = others(@report.needs.objections.map(it => it.text()))
  live raised =
    others(visitors.flat_map(it => it.needs.objections.map(objection => Text(objection))))
  live suggestions =
    @raised.filter(option => text_search.contains(option.label, @typed) and not @chosen.has(option))

  // Enter takes a MultiSelect's first option, so that's what was typed, in a row that's hidden. It
  // has no value, since one that's the same as a chip's would be left out of the list.
  live as_typed = Option { value: "", label: @typed.trim() }

  fn choose(options: [Option]) {
    @report.needs.objections.retain(it => is_on_checklist(it.text()))
    for objection in Set.of(options.map(option => option.label)) {
      if not objection.is_empty() { editing.enter(edit @report.needs.objections.add(), objection) }
    }
  }

  <div class="other">
    <label for="other-objections">"Anything else"</label>
    <MultiSelect
      id="other-objections"
      allows_custom={true}
      chosen={@chosen}
      options={if @suggestions.is_empty() { [] } else { [@as_typed] + @suggestions }}
      on.search={@typed = value}
      on.change={choose(value)}
      on.keydown={if event.key == "Enter" { event.prevent_default() }}
    >
      view row(option) {
        <span class.as-typed={option == @as_typed}>{option.label}</span>
      }
    </MultiSelect>
    <small class="muted">
      "Enter or a comma ends each objection. Before you save, ask: “If all of this were fixed, would you sign?”"
    </small>
  </div>
}

fn is_on_checklist(objection: Str) -> Bool { on_checklist.any(it => it == objection) }

fn others(raised: [Text]) -> List<Option> {
  var options = List<Option>()
  for objection in Set.of(raised) {
    if not is_on_checklist(objection) {
      options.push(Option { value: objection, label: objection })
    }
  }

  options
}
