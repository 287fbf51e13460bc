import server/scenarios { TestClient, anonymous }
import ./main { play }
import ./people { invited }
import ./overviews

// Ana is an agent. Lou is the landlord of the apartment `id`, which asks $2,000.
pub data Agency { ana: TestClient, lou: TestClient, lou_id: Text, id: Text }

pub const elm_street = Listing {
  address: "12 Elm Street",
  description: "Two bedrooms",
  asking_rent: 2000,
}

pub fn agency() -> Agency {
  ((ana, _), (lou, lou_id)) = (invited("ana", :agent), invited("lou"))
  id = ana.send(Server.apartments.add(elm_street, lou_id))
  Agency { ana, lou, lou_id, id }
}

test "an apartment is seen by its landlord and the agents, and nobody else" with scenarios {
  play(() => {
    Agency { ana, lou, id, .. } = agency()
    (max, max_id) = invited("max")
    other_id =
      ana.send(Server.apartments.add(Listing { ..elm_street, address: "3 Oak Lane" }, max_id))
    expect lou.send(Server.overviews.list()).map(it => it.id) == [id]
    expect max.send(Server.overviews.list()).map(it => it.id) == [other_id]
    expect ana.send(Server.overviews.list()).map(it => it.id) == [other_id, id]
    expect anonymous().send(Server.overviews.list()) fails e and e.kind is :signed_out
  })
}

test "only an agent adds an apartment, and only for a landlord" with scenarios {
  play(() => {
    Agency { ana, lou, lou_id, .. } = agency()
    expect lou.send(Server.apartments.add(elm_street, lou_id)) fails e and e.kind is :forbidden
    ana.send(Server.people.set_disabled(lou_id, true))
    for owner in [copy lou_id, invited("bo", :agent).1, "nobody"] {
      expect ana.send(Server.apartments.add(elm_street, owner)) fails e
        and e.message == "Choose one of the landlords."
    }
  })
}
