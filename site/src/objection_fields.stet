// The checklist and "Anything else", where an agent says what a visitor objects to.
import editing { Draft }
import text_search
import widgets/combobox { MultiSelect, Option }
import ../../share/matching { Objections }
import ../../share/objections { Objection, checklist, on_checklist }
import ../../share/visitors { Visitor }

// For a viewing that isn't logged yet, so that every objection is this agent's addition.
pub view NewObjections(edit added: Draft<Objections>, visitors: [Visitor]) {
  <ObjectionFields
    chosen={texts_of(@added)}
    added={edit @added}
    visitors={visitors}
    on.add={add_once(edit @added, value)}
    on.remove={_ = take_back(edit @added, value)}
  />
}

// Shows the objections that are `saved` now, with this agent's changes on top.
pub view CorrectedObjections(
  saved: [Objection],
  edit added: Draft<Objections>,
  edit removed: Draft<List<Objection>>,
  visitors: [Visitor],
) {
  live kept =
    saved.map(it => Text(it)).filter(it => not @removed.any(other => is_same(other.text(), it)))
  live chosen = @kept + texts_of(@added).filter(it => not @kept.any(other => is_same(other, it)))

  fn add(objection: Str) {
    // Only the very same spelling undoes a removal. Removing "damp" and adding "Damp" has to stay a
    // change, since that's how an agent corrects its capitals.
    @removed.retain(it => it.text() != objection)

    // One that's still saved is shown already, whatever its capitals.
    if not @kept.any(it => is_same(it, objection)) { add_once(edit @added, objection) }
  }

  // Taking back their own addition leaves another agent's, which they may not have seen.
  fn remove(objection: Str) {
    if not take_back(edit @added, objection) { editing.enter(edit @removed.add(), objection) }
  }

  <ObjectionFields
    chosen={@chosen}
    added={edit @added}
    visitors={visitors}
    on.add={add(value)}
    on.remove={remove(value)}
  />
}

fn texts_of(added: Draft<Objections>) -> List<Text> { added.map(it => Text(it.text())) }

// This compares exactly, since a box is only ticked by its own spelling. Otherwise "No pets"
// couldn't be ticked once "no pets" had been typed.
fn add_once(edit added: Draft<Objections>, objection: Str) {
  if not texts_of(added).has(objection) { editing.enter(edit added.add(), objection) }
}

// Returns false if this agent hadn't added it.
fn take_back(edit added: Draft<Objections>, objection: Str) -> Bool {
  if not added.any(it => is_same(it.text(), objection)) { return false }
  added.retain(it => not is_same(it.text(), objection))
  true
}

// The server takes more spellings to be the same. Those show as two until they're saved.
fn is_same(a: Str, b: Str) -> Bool { a.equals_no_case_ascii(b) }

// ## The fields

// This never changes `added`. It's only for `form-part`, which has an unsaved draft list these
// ticks.
view ObjectionFields(
  chosen: [Text],
  edit added: Draft<Objections>,
  visitors: [Visitor],
  on.add: Text,
  on.remove: Text,
) {
  for group in checklist key group.title {
    <fieldset>
      <legend>{group.title}</legend>
      <div class="ticks">
        for item in group.items key item.objection {
          <label>
            <input
              type="checkbox"
              value={item.objection}
              form-part={edit @added}
              checked={chosen.has(item.objection)}
              on.change={if checked { on.add(item.objection) } else { on.remove(item.objection) }}
            />
            {item.objection}
          </label>
        }
      </div>
    </fieldset>
  }
  <OtherObjections
    chosen={chosen}
    visitors={visitors}
    on.add={on.add(value)}
    on.remove={on.remove(value)}
  />
}

// This offers what earlier visitors raised, so that one problem isn't worded in two ways.
view OtherObjections(chosen: [Text], visitors: [Visitor], on.add: Text, on.remove: Text) {
  var typed = ""
  live chips = others(chosen)
  live raised =
    others(visitors.flat_map(it => it.needs.objections.map(objection => Text(objection))))
  live suggestions =
    @raised.filter(option => text_search.contains(option.label, @typed) and not @chips.has(option))

  // Enter takes a MultiSelect's first option, so that's what was typed, in a row that the style
  // sheet hides. It has no value, since one that's the same as a chip's would be left out.
  live as_typed = Option { value: "", label: @typed.trim() }

  fn choose(options: [Option]) {
    before = @chips.map(chip => chip.label)
    after = options.map(option => option.label)
    for objection in before {
      if not after.has(objection) { on.remove(objection) }
    }

    for objection in Set.of(after) {
      if not objection.is_empty() and not before.has(objection) { on.add(objection) }
    }
  }

  <div class="other">
    <label for="other-objections">"Anything else"</label>
    <MultiSelect
      id="other-objections"
      allows_custom={true}
      chosen={@chips}
      options={if @suggestions.is_empty() { [] } else { [@as_typed] + @suggestions }}
      on.search={@typed = value}
      on.change={choose(value)}
      // Enter is for ending an objection. In an empty field, the browser would send the whole form.
      on.keydown={if event.key == "Enter" { event.prevent_default() }}
    >
      view row(option) {
        <span class.as-typed={option == @as_typed}>{option.label}</span>
      }
    </MultiSelect>
    <small class="muted">
      "Enter or a comma ends each objection. Before you save, ask: “If all of this were fixed, would you sign?”"
    </small>
  </div>
}

fn is_on_checklist(objection: Str) -> Bool { on_checklist.any(it => it == objection) }

fn others(raised: [Text]) -> List<Option> {
  var options = List<Option>()
  for objection in Set.of(raised) {
    if not is_on_checklist(objection) {
      options.push(Option { value: objection, label: objection })
    }
  }

  options
}
