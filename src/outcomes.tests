import calls { Edit }
import tasks
import server/scenarios
import ../share/matching { Terms }
import ./apartments { Listing }
import ./callbacks
import ./main { play }
import ./offers
import ./scenes {
  Agency, after_offer, after_two_viewings, close_request, correction, elm_street, make_offer,
  report, to_call,
}
import ./users { invited, signed_in }
import ./viewings

test "a callback isn't closed against an offer that has changed, even if it changed back"
    with scenarios {
  outcome = each(Outcome.signed, Outcome.declined)
  play(() => {
    Agency { ana, lou, id, .. } = after_offer()
    for rent in [1800, 1850] {
      make_offer(lou, id, rent, ["No pets", "Old carpet"])
      expect ana.send(close_request(id, 1, outcome)) fails e and e.message == offer_changed
    }

    ana.send(close_request(id, 2, :declined, revision: 3))
    lou.send(Server.offers.withdraw(id, Seen.of(3)))
    for revision in [3, 4] {
      expect ana.send(close_request(id, 1, outcome, revision)) fails e
        and e.message.contains("no offer out")
    }
  })
}

test "only an agent closes a callback, and only for someone who is listed" with scenarios {
  play(() => {
    Agency { ana, lou, id, .. } = after_offer()
    expect lou.send(close_request(id, 1, :signed)) fails e and e.kind is :forbidden
    expect ana.send(close_request(id, 4, :signed)) fails e and e.message.contains("doesn't meet")
    expect lou.send(Server.outcomes.no_answer(id, 1)) fails e and e.kind is :forbidden
    expect ana.send(Server.outcomes.no_answer(id, 4)) fails e and e.kind is :invalid
    expect ana.send(close_request(id, 9, :signed)) fails e and e.kind is :not_found
  })
}

test "a final no outlasts a better offer, until an agent reopens it" with scenarios {
  play(() => {
    Agency { ana, lou, id, .. } = after_offer()
    ana.send(close_request(id, 2, :declined))
    expect ana.send(close_request(id, 2, :signed)) fails e
      and e.message == "ana has already closed this callback."
    make_offer(lou, id, 1800, ["No pets", "Old carpet"])
    expect to_call(ana, id) == ["Priya", "Wen"]

    tom = ana.send(Server.callbacks.for_apartment(id)).closed[0]
    expect tom.terms.rent == 1850
    reopening = Server.outcomes.reopen(id, Seen.of(tom))
    expect lou.send(reopening) fails e and e.kind is :forbidden
    ana.send(reopening)
    expect to_call(ana, id) == ["Priya", "Tom", "Wen"]

    // A screen that still shows his no mustn't undo the lease that he has signed since.
    ana.send(close_request(id, 2, :signed, revision: 2))
    expect ana.send(reopening) fails e and e.code == "changed_elsewhere"
  })
}

test "a lease ends the calls, the viewings and the offers" with scenarios {
  play(() => {
    Agency { ana, lou, id, .. } = after_offer()
    ana.send(close_request(id, 3, :signed))
    expect to_call(ana, id).is_empty()
    expect make_offer(lou, id, 2000, []) fails e and e.message.contains("been leased")
    for user in [copy lou, signed_in("admin")] {
      expect user.send(Server.offers.withdraw(id, Seen.of(1))) fails e
        and e.message.contains("been leased")
    }

    expect ana.send(Server.viewings.log(id, report("Kit", 1900, []))) fails e
      and e.message.contains("been leased")

    wen = ana.send(Server.viewings.one(id, 3))
    expect ana.send(Server.viewings.delete(id, Seen.of(wen))) fails e
      and e.message.contains("Reopen")
    expect ana.send(
      Server.viewings.correct(id, 3, correction(wen.report, report("Wen", 1, [])))
    ) fails e and e.message.contains("Reopen")
    _ = ana.send(Server.viewings.correct(id, 3, correction(wen.report, report("Wen Li", 1850, []))))
  })
}

fn asking_rent_request(id: Str, asking_rent: Int) -> calls.ExportCall<Listing> {
  Server.apartments.update(id, Edit.of(elm_street, Listing { ..elm_street, asking_rent }))
}

test "an asking rent below the lease is refused in words that name the lease" with scenarios {
  play(() => {
    Agency { ana, lou, id, .. } = after_two_viewings()
    make_offer(lou, id, 1850, [])
    expect ana.send(asking_rent_request(id, 1849)) fails e
      and e.message == "That's below the landlord's offer of $1,850. Ask them to lower it first."

    ana.send(close_request(id, 1, :signed))
    expect ana.send(asking_rent_request(id, 1849)) fails e
      and e.message == "This apartment is leased at $1,850. Its asking rent can't go below that."
      and e.field == "asking_rent"
    expect ana.send(asking_rent_request(id, 1850)).asking_rent == 1850
  })
}

// Any other reason would send someone off to mend it, only to be refused again.
test "whatever a lease rules out is refused for the lease, even if more is wrong with it"
    with scenarios {
  play(() => {
    (Agency { ana, lou, id, .. }, admin) = (after_two_viewings(), signed_in("admin"))
    make_offer(lou, id, 1850, [])
    ana.send(close_request(id, 1, :signed))

    var replies = [1, 1849].map(rent => ana.post_call(asking_rent_request(id, rent)))
    for visitor in [report("Tom", 1900, []), report("Kit", 1900, [], day: "2099-01-01")] {
      replies.push(ana.post_call(Server.viewings.log(id, visitor)))
    }

    for seen in [Seen.of(1), Seen.of(0)] {
      for user in [copy lou, copy admin] {
        replies.push(user.post_call(Server.offers.withdraw(id, seen)))
      }

      for rent in [1800, 2001] {
        for fix in ["No pets", "Too small", "Mice"] {
          terms = Terms { rent, fixes: [fix] }
          replies.push(lou.post_call(Server.offers.save(id, seen, terms)))
        }
      }
    }

    reasons = replies.map(reply => reply.text_at("message"))
    expect reasons.filter(reason => not reason.contains("leased")) == []
  })
}

test "correcting a closed visitor's name doesn't respell their objections" with scenarios {
  play(() => {
    Agency { ana, lou, id, .. } = after_offer()
    make_offer(lou, id, 1700, ["Broken buzzer", "Old carpet"])
    ana.send(close_request(id, 5, :declined, revision: 2))
    expect make_offer(lou, id, 1700, ["BROKEN BUZZER"]) fails e and e.message.contains("Untick it")

    eve = ana.send(Server.viewings.one(id, 5)).report
    eva = report("Eva", 1700, ["Broken buzzer", "Old carpet"])
    _ = ana.send(Server.viewings.correct(id, 5, correction(eve, eva)))
    expect ana.send(Server.viewings.one(id, 5)).report == eva
  })
}

test "of three agents who record a lease at once, just one succeeds" with scenarios {
  play(() => {
    Agency { ana, id, .. } = after_offer()
    agents = [copy ana, invited("bo", :agent).0, invited("cy", :agent).0]
    replies = simulate(
      only: [],
      () => tasks.map_index(3, i => agents[i].post_call(close_request(id, i + 1, :signed))),
    )
    expect replies.count(reply => reply.status() == 200) == 1
    expect replies.count(reply => reply.contains("been leased")) == 2
  })
}

test "when a lease races a new offer, just one of them is saved" with scenarios {
  play(() => {
    Agency { ana, lou, id, .. } = after_offer()
    attempts = [
      (copy ana, close_request(id, 1, :signed)),
      (lou, Server.offers.save(id, Seen.of(1), Terms { rent: 2000, fixes: ["No pets"] })),
    ]
    replies =
      simulate(only: [], () => tasks.map_index(2, i => attempts[i].0.post_call(attempts[i].1)))
    expect replies.count(reply => reply.status() == 200) == 1
    list = ana.send(Server.callbacks.for_apartment(id))
    expect list.closed.all(call => call.terms.rent == 1850 and list.offer.terms == call.terms)
  })
}

test "when an admin's withdrawal races a lease and a new offer, just one of them is saved"
    with scenarios {
  play(() => {
    Agency { ana, lou, id, .. } = after_offer()
    attempts = [
      (signed_in("admin"), Server.offers.withdraw(id, Seen.of(1))),
      (copy ana, close_request(id, 1, :signed)),
      (lou, Server.offers.save(id, Seen.of(1), Terms { rent: 2000, fixes: ["No pets"] })),
    ]
    replies =
      simulate(only: [], () => tasks.map_index(3, i => attempts[i].0.post_call(attempts[i].1)))
    were_saved = replies.map(reply => reply.status() == 200)
    expect were_saved.count(it => it) == 1
    list = ana.send(Server.callbacks.for_apartment(id))
    expect were_saved
      == [list.offer.terms is none, not list.closed.is_empty(), list.offer.terms?.rent == 2000]
  })
}

test "a lease is recorded once, even if the server crashes or its disk fails" with scenarios {
  play(() => {
    Agency { ana, id, .. } = after_offer()
    same_call = ana.with_header("idempotency-key", "toms-lease")
    _ = simulate(() => same_call.post_call(close_request(id, 2, :signed)))
    same_call.send(close_request(id, 2, :signed))
    expect ana.send(Server.callbacks.for_apartment(id)).closed.map(it => it.name) == ["Tom"]
  })
}
