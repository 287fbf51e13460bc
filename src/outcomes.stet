// How a call ends: with a signed lease, a final no or no answer.
import calls { Seen }
import server/backend { Staff, Tx }
import ./access { Caller }
import ./account
import ./callbacks { ClosedCall, Outcome }
import ./roles { is_agent }
import ./rows { Closing, MissedCall }
import ./state { State }

const offer_changed = "The landlord has changed the offer since you saw it, so nothing was recorded. Go over the new terms with the visitor first."

export mutation close(
  agent: Staff,
  edit db: State,
  edit tx: Tx,
  id: Text,
  number: Int,
  seen_revision: Seen<Int>,
  outcome: Outcome,
) {
  // `State.rules` can't see what the agent was shown, so this ties that to the saved offer.
  claim if succeeds { (old db).offers.row(id)?.revision == seen_revision.value }
  claim if is_agent(agent.role) {
    succeeds
      == ((old db).is_listed(id, number)
        and (old db).offers.row(id)?.revision == seen_revision.value)
  }

  // It saves the answer that was given, for this visitor, and nothing else.
  claim if succeeds and outcome is :signed {
    db.leases.row(id)?.visitor == number
      and db.leases.differs_only_at((old db).leases, id)
      and identical(db, State { ..old db, leases: db.leases })
  }

  claim if succeeds and outcome is :declined {
    db.final_noes.row((id, number))?.visitor == number
      and db.final_noes.differs_only_at((old db).final_noes, (id, number))
      and identical(db, State { ..old db, final_noes: db.final_noes })
  }

  _ = access.viewing(db, Caller.of_staff(agent), id, number)
  check_open(db, id, number)
  offer = db.offer(id)
  terms = offer.terms
    else fail calls.invalid("The landlord has no offer out now, so nothing was recorded.")
  seen_revision.check_unchanged(offer.revision, offer_changed)
  if not db.is_listed(id, number) {
    fail calls.invalid(
      "The offer doesn't meet all that this visitor needs, so nothing was recorded."
    )
  }

  closing = Closing {
    visitor: number,
    offer_revision: seen_revision.value,
    terms,
    agent_id: tx.user_id,
    closed_at: tx.now,
  }

  match outcome {
    :signed => db.leases.insert(id, closing)
    :declined => db.final_noes.insert((id, number), closing)
  }
}

fn check_open(db: State, id: Str, number: Int) {
  if db.closing(id, number) is some(earlier) {
    fail calls.invalid("{account.name_of(db, earlier.agent_id)} has already closed this callback.")
  }

  access.check_vacant(db, id)
}

// The callback stays open. This only tells the other agents that someone has just tried.
export mutation no_answer(_: Staff, edit db: State, edit tx: Tx, id: Text, number: Int) {
  if not db.is_listed(id, number) {
    fail calls.invalid("They're no longer on the callback list.")
  }

  call = MissedCall {
    offer_revision: db.offer(id).revision,
    agent_id: tx.user_id,
    called_at: tx.now,
  }

  db.missed_calls.put((id, number), call)
}

// For a slip of the finger, or a lease that fell through.
export mutation reopen(agent: Staff, edit db: State, id: Text, seen: Seen<ClosedCall>) {
  // It removes the answer that the agent was shown, and nothing else.
  claim if succeeds and seen.value.outcome is :signed {
    (old db).leases.row(id)?.visitor == seen.value.number
      and db.leases.row(id) is none
      and db.leases.differs_only_at((old db).leases, id)
      and identical(db, State { ..old db, leases: db.leases })
  }

  claim if succeeds and seen.value.outcome is :declined {
    db.final_noes.row((id, seen.value.number)) is none
      and db.final_noes.differs_only_at((old db).final_noes, (id, seen.value.number))
      and identical(db, State { ..old db, final_noes: db.final_noes })
  }

  number = seen.value.number
  closed = callbacks.closed_call(db, Caller.of_staff(agent), id, number)
    else fail calls.not_found("That callback has already been reopened.")
  seen.check_unchanged(closed)
  match closed.outcome {
    :signed => db.leases.remove(id)
    :declined => db.final_noes.remove((id, number))
  }
}
