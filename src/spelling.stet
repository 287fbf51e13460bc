// Agents type their own objections. "broken buzzer" has to be saved as the "Broken buzzer" that
// someone raised before, or a landlord who fixed one would still be shown the other.
import unicode
import ../share/objections { Objection, on_checklist }
import ./state { State }

// What's left of typed or pasted text without its capitals, extra spaces and unseen marks.
pub fn plain(text: Str) -> Text {
  visible = unicode.split_where(text, unicode.is_default_ignorable).join("")
  unicode.words(unicode.name_key(visible)).join(" ")
}

// The runs of letters and digits in the plain text.
pub fn words_in(text: Str) -> List<Text> {
  unicode
    .split_where(plain(text), c => not unicode.is_word_char(c))
    .filter(word => not word.is_empty())
    .map(word => Text(word))
}

// The spellings that an apartment has, apart from one visitor's, who may be having theirs
// corrected.
pub fn in_use(db: State, id: Str, except_number: Int) -> List<Objection> {
  var known = copy on_checklist
  if db.offer(id).terms is some(terms) { known.extend(terms.fixes) }
  for row in db.viewings.all().under(id) {
    if row.key().1 != except_number { known.extend(row.value().needs.objections) }
  }

  known
}

// Gives each objection once, spelled as it first is in `known`.
pub fn respelled(typed: [Objection], known: [Objection]) -> List<Objection> {
  var spellings = Map<Text, Objection>(), result = List<Objection>()
  for objection in known { _ = spellings.get_or_insert(plain(objection), objection) }

  for objection in typed {
    spelled = spellings.get_or_insert(plain(objection), objection.trim())
    if not result.has(spelled) { result.push(spelled) }
  }

  result
}

// What `saved` becomes if `removed` are taken out, and then `added` are put in. One that's still
// there in another spelling isn't added again.
pub fn amended(saved: [Objection], added: [Objection], removed: [Objection]) -> List<Objection> {
  gone = Set.of(removed.map(objection => plain(objection)))
  kept = saved.filter(objection => not gone.has(plain(objection)))
  still_there = Set.of(kept.map(objection => plain(objection)))
  kept + added.filter(objection => not still_there.has(plain(objection)))
}

expect respelled([" no PETS ", "No pets", " Damp", "damp"], ["No pets"]) == ["No pets", "Damp"]
