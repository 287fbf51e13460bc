import calls { Edit, Seen }
import server/scenarios { TestClient }
import ./apartments { Agency }
import ./main { play }
import ./offers { make_offer }
import ./viewings { after_viewings, report }

// Lou's first offer wins back Priya, Tom and Wen, who are visitors 1 to 3.
pub fn after_offer() -> Agency {
  office = after_viewings()
  make_offer(office.lou, office.id, 1850, ["No pets", "Old carpet"])
  office
}

pub fn to_call(agent: TestClient, id: Str) -> List<Text> {
  agent.send(Server.callbacks.for_apartment(id)).waiting.map(entry => Text(entry.report.name))
}

test "the list has just those whom the saved offer leaves with no objection" with scenarios {
  play(() => {
    Agency { ana, lou, id, .. } = after_viewings()
    expect to_call(ana, id).is_empty()
    make_offer(lou, id, 1901, ["No pets", "Old carpet"])
    expect to_call(ana, id) == ["Priya"]
    make_offer(lou, id, 1900, ["No pets", "Old carpet"])
    expect to_call(ana, id) == ["Priya", "Tom"]
    make_offer(lou, id, 1700, ["Old carpet"])
    expect to_call(ana, id) == ["Wen"]
    lou.send(Server.offers.withdraw(id, Seen.of(3)))
    expect ana.send(Server.callbacks.all_waiting()).is_empty()
  })
}

test "the list follows viewings that are logged or corrected after the offer" with scenarios {
  play(() => {
    Agency { ana, id, .. } = after_offer()
    _ = ana.send(Server.viewings.log(id, report("Kit", 1850, ["Old carpet"])))
    _ = ana.send(
      Server.viewings.correct(id, 3, Edit.of(report("Wen", 1850, []), report("Wen", 1849, [])))
    )
    expect to_call(ana, id) == ["Priya", "Tom", "Kit"]
  })
}

test "a landlord isn't given a callback list" with scenarios {
  play(() => {
    Agency { ana, lou, id, .. } = after_offer()
    expect lou.send(Server.callbacks.for_apartment(id)) fails e and e.kind is :forbidden
    expect lou.send(Server.callbacks.all_waiting()) fails e and e.kind is :forbidden
    expect lou.send(Server.callbacks.count()) == 0 and ana.send(Server.callbacks.count()) == 3
  })
}
