import calls { Edit }
import server/scenarios { TestClient }
import ../share/objections { Objection }
import ./apartments { Agency, Listing, agency, elm_street }
import ./main { play }
import ./overviews
import ./people { invited }

// Saves an offer from a screen that's up to date.
pub fn make_offer(landlord: TestClient, id: Str, rent: Int, fixes: List<Objection>) {
  landlord.send(Server.offers.save(id, Seen.of(revision(landlord, id)), Terms { rent, fixes }))
}

fn revision(user: TestClient, id: Str) -> Int { user.send(Server.overviews.one(id)).offer.revision }

test "only an apartment's landlord saves or withdraws its offer" with scenarios {
  play(() => {
    Agency { ana, lou, id, .. } = agency()
    (max, _) = invited("max")
    make_offer(lou, id, 1900, [])
    for call in [
      Server.offers.save(id, Seen.of(1), Terms { rent: 1, fixes: [] }),
      Server.offers.withdraw(id, Seen.of(1)),
    ] {
      expect ana.send(call) fails e and e.message == "Only the landlord can change the offer."
      expect max.send(call) fails e and e.kind is :not_found
    }

    lou.send(Server.offers.withdraw(id, Seen.of(1)))
    expect ana.send(Server.overviews.one(id)).offer.terms is none
  })
}

test "saving the same terms again isn't a change" with scenarios {
  play(() => {
    Agency { lou, id, .. } = agency()
    make_offer(lou, id, 1900, ["No pets", "Old carpet"])
    make_offer(lou, id, 1900, ["Old carpet", "No pets"])
    expect revision(lou, id) == 1
  })
}

test "an old tab can't replace or withdraw a newer offer" with scenarios {
  play(() => {
    Agency { lou, id, .. } = agency()
    make_offer(lou, id, 1900, [])
    expect lou.send(Server.offers.save(id, Seen.of(0), Terms { rent: 1800, fixes: [] })) fails e
      and e.message == changed_elsewhere
    expect lou.send(Server.offers.withdraw(id, Seen.of(0))) fails e
      and e.message == changed_elsewhere
  })
}

test "an offer can't promise what can't be fixed" with scenarios {
  play(() => {
    Agency { lou, id, .. } = agency()
    expect make_offer(lou, id, 1900, ["No pets", "Too small"]) fails e
      and e.message.contains("Too small")
  })
}

test "an offer stays within the asking rent, whichever of them moves" with scenarios {
  play(() => {
    Agency { ana, lou, id, .. } = agency()
    expect make_offer(lou, id, 2001, []) fails e and e.message.contains("asking rent of $2,000")
    make_offer(lou, id, 2000, [])
    cheaper = Edit.of(elm_street, Listing { ..elm_street, asking_rent: 1999 })
    expect ana.send(Server.apartments.update(id, cheaper)) fails e and e.field == "asking_rent"
  })
}
