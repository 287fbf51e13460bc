// A viewing's fields, in two groups: what stays with the agents, and what the landlord sees.
import editing { Draft }
import icons { Icon }
import text_search
import time
import widgets/combobox { MultiSelect, Option }
import ../../share/contacts { Name, Note, Reach }
import ../../share/matching { Objections }
import ../../share/money { Rent }
import ../../share/objections { Objection, checklist, on_checklist }
import ../../share/visitors { Visitor }
import ./layout { Field, RentField }

// The form shows the objections that are `saved` now, with this agent's changes on top.
pub view ViewingFields(
  edit name: Draft<Name>,
  edit reach: Draft<Reach>,
  edit note: Draft<Note>,
  edit limit: Draft<Rent>,
  edit viewed_on: Draft<time.Date>,
  saved: [Objection],
  edit added: Draft<Objections>,
  edit removed: Draft<List<Objection>>,
  visitors: [Visitor],
) {
  live kept =
    saved.map(it => Text(it)).filter(it => not @removed.any(other => is_same(other.text(), it)))
  live chosen = @kept
    + @added.map(it => Text(it.text())).filter(it => not @kept.any(other => is_same(other, it)))

  fn add(objection: Str) {
    @removed.retain(it => it.text() != objection)
    if @chosen.has(objection) or @kept.any(it => is_same(it, objection)) { return }
    editing.enter(edit @added.add(), objection)
  }

  // Taking back their own addition leaves another agent's, which they may not have seen.
  fn remove(objection: Str) {
    if @added.any(it => is_same(it.text(), objection)) {
      @added.retain(it => not is_same(it.text(), objection))
    } else {
      editing.enter(edit @removed.add(), objection)
    }
  }

  <div class="card stack">
    <hgroup><h2>"Who came"</h2><p><Icon name={icons.lock}/>" Only agents see this."</p></hgroup>
    <div class="pair">
      <Field label="Name" value={edit @name} required autocomplete="off"/>
      <Field label="Phone or email" value={edit @reach} required autocomplete="off"/>
    </div>
    <div>
      <label>
        "Private note"
        <textarea value={edit @note} placeholder="When to call, who they'd live with"></textarea>
      </label>
    </div>
  </div>
  <div class="card stack">
    <hgroup>
      <h2>"What stands in the way"</h2>
      <p><Icon name={icons.eye}/>" The landlord sees this, so leave names out."</p>
    </hgroup>
    <div class="pair">
      <RentField label="The most they'd pay" value={edit @limit}/>
      <Field label="Viewed on" type="date" value={edit @viewed_on} required/>
    </div>
    <Checklist chosen={@chosen} added={edit @added} on.add={add(value)} on.remove={remove(value)}/>
    <OtherObjections
      chosen={@chosen}
      visitors={visitors}
      on.add={add(value)}
      on.remove={remove(value)}
    />
  </div>
}

// `form-part` has an unsaved draft list these ticks.
view Checklist(chosen: [Text], edit added: Draft<Objections>, on.add: Text, on.remove: Text) {
  for group in checklist key group.title {
    <fieldset>
      <legend>{group.title}</legend>
      <div class="ticks">
        for item in group.items key item.objection {
          <label>
            <input
              type="checkbox"
              value={item.objection}
              form-part={edit @added}
              checked={chosen.has(item.objection)}
              on.change={if checked { on.add(item.objection) } else { on.remove(item.objection) }}
            />
            {item.objection}
          </label>
        }
      </div>
    </fieldset>
  }
}

// This offers what earlier visitors raised, so that one problem isn't worded in two ways.
view OtherObjections(chosen: [Text], visitors: [Visitor], on.add: Text, on.remove: Text) {
  var typed = ""
  live chips = others(chosen)
  live raised =
    others(visitors.flat_map(it => it.needs.objections.map(objection => Text(objection))))
  live suggestions =
    @raised.filter(option => text_search.contains(option.label, @typed) and not @chips.has(option))

  // Enter takes a MultiSelect's first option, so that's what was typed, in a row that's hidden. It
  // has no value, since one that's the same as a chip's would be left out of the list.
  live as_typed = Option { value: "", label: @typed.trim() }

  fn choose(options: [Option]) {
    before = @chips.map(chip => chip.label)
    after = options.map(option => option.label)
    for objection in before {
      if not after.has(objection) { on.remove(objection) }
    }

    for objection in Set.of(after) {
      if not objection.is_empty() and not before.has(objection) { on.add(objection) }
    }
  }

  <div class="other">
    <label for="other-objections">"Anything else"</label>
    <MultiSelect
      id="other-objections"
      allows_custom={true}
      chosen={@chips}
      options={if @suggestions.is_empty() { [] } else { [@as_typed] + @suggestions }}
      on.search={@typed = value}
      on.change={choose(value)}
      on.keydown={if event.key == "Enter" { event.prevent_default() }}
    >
      view row(option) {
        <span class.as-typed={option == @as_typed}>{option.label}</span>
      }
    </MultiSelect>
    <small class="muted">
      "Enter or a comma ends each objection. Before you save, ask: “If all of this were fixed, would you sign?”"
    </small>
  </div>
}

// The server takes more spellings to be the same. Those show as two until they're saved.
fn is_same(a: Str, b: Str) -> Bool { a.equals_no_case_ascii(b) }

fn is_on_checklist(objection: Str) -> Bool { on_checklist.any(it => it == objection) }

fn others(raised: [Text]) -> List<Option> {
  var options = List<Option>()
  for objection in Set.of(raised) {
    if not is_on_checklist(objection) {
      options.push(Option { value: objection, label: objection })
    }
  }

  options
}
