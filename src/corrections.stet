// Merges an agent's correction with the objections that are saved when it arrives, which others may
// have changed since the form opened. correction_proofs.stet proves that nobody's change is lost.
import calls
import ../share/matching { Needs, Objections }
import ../share/objections { Objection }
import ../share/reports { Correction, Report }
import ./spelling { is_among, plain }

pub fn applied(correction: Correction, saved: [Objection]) -> Report {
  Correction { name, reach, note, viewed_on, needs } = correction
  merged = amended(saved, needs.added_objections, needs.removed_objections)
  objections = Objections.of(merged) else fail calls.invalid("Keep it to 50 objections.")
  Report { name, reach, note, viewed_on, needs: Needs { limit: needs.limit, objections } }
}

// What `saved` becomes if `removed` are taken out, and then `added` are put in. One that's still
// there in another spelling isn't added again.
fn amended(saved: [Objection], added: [Objection], removed: [Objection]) -> List<Objection> {
  claim every objection in result {
    added.has(objection) or (saved.has(objection) and not is_among(objection, removed))
  }

  claim every objection in saved { result.has(objection) or is_among(objection, removed) }
  claim every objection in added {
    result.has(objection) or saved.any(it => plain(it) == plain(objection) and result.has(it))
  }

  gone = Set.of(removed.map(objection => plain(objection)))
  kept = saved.filter(objection => not gone.has(plain(objection)))
  still_there = Set.of(kept.map(objection => plain(objection)))
  kept + added.filter(objection => not still_there.has(plain(objection)))
}
