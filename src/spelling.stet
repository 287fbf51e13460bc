// Agents type their own objections. "broken buzzer" has to be saved as the "Broken buzzer" that
// someone raised before, or a landlord who fixed one would still be shown the other.
import unicode
import ../share/objections { Objection }

// What's left of typed or pasted text without its capitals, extra spaces and unseen marks.
pub fn plain(text: Str) -> Text {
  visible = unicode.split_where(text, unicode.is_default_ignorable).join("")
  unicode.words(unicode.name_key(visible)).join(" ")
}

// The runs of letters and digits in the plain text.
pub fn words_in(text: Str) -> List<Text> {
  unicode
    .split_where(plain(text), c => not unicode.is_word_char(c))
    .filter(word => not word.is_empty())
    .map(word => Text(word))
}

// Gives each objection once, spelled as it first is in `known`.
pub fn respelled(typed: [Objection], known: [Objection]) -> List<Objection> {
  claim every spelled in result { typed.any(it => stands_for(spelled, it)) }
  claim every objection in typed { result.any(it => stands_for(it, objection)) }

  var spellings = Map<Text, Objection>(), given = List<Objection>()
  for objection in known { _ = spellings.get_or_insert(plain(objection), objection) }

  for done, objection in typed {
    invariant every key, spelled in spellings { plain(spelled) == key }
    invariant every spelled in given { typed[..done].any(it => stands_for(spelled, it)) }
    invariant every earlier in typed[..done] { given.any(it => stands_for(it, earlier)) }

    spelled = spellings.get_or_insert(plain(objection.trim()), objection.trim())
    if not given.has(spelled) { given.push(spelled) }
  }

  given
}

// Whether `saved` is `typed`, or another spelling of it.
pub spec fn stands_for(saved: Str, typed: Str) -> Bool {
  saved == typed or plain(saved) == plain(typed.trim())
}

pub spec fn is_among(objection: Str, objections: [Objection]) -> Bool {
  objections.any(it => plain(it) == plain(objection))
}

expect respelled([" no PETS ", "No pets", " Damp", "damp"], ["No pets"]) == ["No pets", "Damp"]
