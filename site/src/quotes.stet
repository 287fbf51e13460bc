// The stop for a changed offer. A lease or a final no is sent with the *quoted* revision, which is
// the oldest that this tab's agent may have told the visitor of. The server refuses any but the
// saved one, and tells the agent to go over the new terms.
//
// The quoted revision starts as the one under which the tab first lists the visitor. A new offer
// doesn't move it. Only being refused does, so the agent is stopped once.
import calls { Seen }
import ../../src/callbacks { Outcome }
import ../../src/outcomes

// Each row of a callback list has one of these. `shown` is the revision that it's drawn with.
pub helper quote(id: Text, number: Int, shown: Int) {
  var refused: Int? = none

  fn quoted() -> Int { recall(id, number) else shown }

  // A refusal can arrive before the page has drawn the new offer, so this runs again when it has.
  task keep_quoted {
    restart on shown, @refused

    remember(id, number, if quoted() == @refused { shown } else { quoted() })
  }

  // Records the outcome if the agent says yes to `ask`, and returns whether they did. The revision
  // is read first, since the question names the terms that were shown then.
  pub fn close(outcome: Outcome, ask: fn() -> Bool) -> Bool {
    // allow(unchecked-edit): a refresh doesn't change `quoted` until the agent has been refused.
    seen = Seen.of(quoted())
    if not await ask() { return false }
    await Server.outcomes.close(id, number, seen, outcome) catch error {
      if error.code == "changed_elsewhere" { @refused = seen.value }
      fail error
    }

    true
  }
}

// ## Where it's kept
// A row can't keep it, since a change of offer can take the row away and bring it back during one
// call. Nor can a var alone, since a phone may reload the page during one.

// This is all that there is on a device that can't store anything.
var remembered = Map<Text, Int>()

fn key_for(id: Str, number: Int) -> Text { "quoted/{id}/{number}" }

fn recall(id: Str, number: Int) -> Int? {
  key = key_for(id, number)
  if @remembered.get(key) is some(revision) { return revision }
  (try Storage.get(:session, key)).to_int()
}

fn remember(id: Str, number: Int, revision: Int) {
  key = key_for(id, number)
  @remembered[key] = revision
  _ = Storage.set(:session, key, "{revision}")
}
