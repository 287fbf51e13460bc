// Proves that a correction changes just the objections that its agent added or removed, whatever
// their form had shown, and whatever others have saved since.
import calls { Edit }
import server/backend { Staff, Tx }
import ../share/objections { Objection }
import ../share/reports { Correction }
import ./spelling { is_among, plain, stands_for }
import ./state { State }
import ./viewings

spec fn objections(db: State, id: Str, number: Int) -> [Objection] {
  if db.viewings.row((id, number)) is some(viewing) { viewing.needs.objections } else { [] }
}

spec fn has(db: State, id: Str, number: Int, objection: Str) -> Bool {
  objections(db, id, number).any(saved => stands_for(saved, objection))
}

pub fn correcting_changes_just_what_was_meant(
  edit db: State,
  agent: Staff,
  edit tx: Tx,
  id: Text,
  number: Int,
  was: Correction,
  made: Correction,
) -> ProofOnly<Bool> {
  spec before = objections(old db, id, number)
  spec added = made.needs.added_objections
  spec removed = made.needs.removed_objections

  // Each that's saved was added, or was there and wasn't removed.
  claim if succeeds {
    every saved in objections(db, id, number) {
      added.any(it => stands_for(saved, it))
        or before.any(it => stands_for(saved, it) and not is_among(it, removed))
    }
  }

  // None is lost that wasn't removed.
  claim if succeeds {
    every earlier in before { is_among(earlier, removed) or has(db, id, number, earlier) }
  }

  // Each that was added is saved, perhaps in the spelling that was there.
  claim if succeeds {
    every new in added {
      has(db, id, number, new)
        or before.any(it => plain(it) == plain(new) and has(db, id, number, it))
    }
  }

  claim if fails { identical(db, old db) }

  _ = viewings.correct(agent, edit db, edit tx, id, number, Edit.of(was, made))
  proof_only(true)
}
