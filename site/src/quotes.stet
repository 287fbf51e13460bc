// For each apartment and visitor, the oldest revision of the offer that this tab's agent may have
// quoted to them. A row can't keep it, since a change of offer can take the row away and bring it
// back during one call. Nor can a var alone, since a phone may reload the page during one.

// This is all that there is on a device that can't store anything.
var noted = Map<Text, Int>()

fn key_for(id: Str, number: Int) -> Text { "quoted/{id}/{number}" }

pub fn quoted(id: Str, number: Int) -> Int? {
  key = key_for(id, number)
  if @noted.get(key) is some(revision) { return revision }
  (try Storage.get(:session, key)).to_int()
}

pub fn note(id: Str, number: Int, revision: Int) {
  key = key_for(id, number)
  @noted[key] = revision
  _ = Storage.set(:session, key, "{revision}")
}
