// Agents type their own objections. "broken buzzer" has to be saved as the "Broken buzzer" that
// someone raised before, or a landlord who fixed one would still be shown the other.
import unicode
import ../share/objections { Objection, on_checklist }
import ./state { State }

// The spellings that an apartment has, apart from one visitor's, who may be having theirs
// corrected.
pub fn in_use(db: State, id: Str, except_number: Int) -> List<Objection> {
  var known = copy on_checklist
  if db.offer(id).terms is some(terms) { known.extend(terms.fixes) }
  for row in db.viewings.all().under(id) {
    if row.key().1 != except_number { known.extend(row.value().needs.objections) }
  }

  known
}

// Gives each objection once, spelled as it first is in `known`.
pub fn respelled(typed: [Objection], known: [Objection]) -> List<Objection> {
  var spellings = Map<Text, Objection>(), result = List<Objection>()
  for objection in known {
    _ = spellings.get_or_insert(unicode.name_key(objection), objection)
  }

  for objection in typed {
    spelled = spellings.get_or_insert(unicode.name_key(objection), objection.trim())
    if not result.has(spelled) { result.push(spelled) }
  }

  result
}

expect respelled([" no PETS ", "No pets", " Damp", "damp"], ["No pets"]) == ["No pets", "Damp"]
