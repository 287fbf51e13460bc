import test_tabs
import server/scenarios { anonymous, checkpoint }
import ./apartments
import ./main { play }
import ./people
import ./reset
import ./roles { Role }
import ./scenes { Agency, after_offer, agency }
import ./users { id_of, invited, mailed_code, signed_in }
import ./viewings

test "an admin invites someone as an agent, demotes them, and disables them"
    with scenarios, test_tabs {
  play(() => {
    (office, since) = (signed_in("admin").open_tab("/account"), checkpoint())
    office.click("People")
    office.click("Invite someone")
    office.type("Their name", "ann")
    office.type("Their email", "ann@example.com")
    office.type("Their role", "agent")
    office.click("Invite")
    anonymous().send(Server.reset.set_password(mailed_code("ann", since), "a-password"))

    ann = signed_in("ann")
    expect ann.send(Server.people.list()).size == 2
    office.click("Change ann@example.com")
    office.click("Make landlord")
    expect ann.send(Server.people.list()) fails e and e.kind is :forbidden
    office.click("Change ann@example.com")
    office.click("Disable")
    expect ann.send(Server.people.list()) fails e and e.kind is :signed_out
  })
}

test "agents can't give a role, or change their equals or an admin" with scenarios {
  play(() => {
    ((ann, _), _) = (invited("ann", :agent), invited("bo", :agent))
    inviting = Server.people.invite("cy", "cy@example.com", :agent)
    expect ann.send(inviting) fails e and e.kind is :forbidden
    for person in ann.send(Server.people.list()) {
      expect ann.send(Server.people.set_disabled(person.id, true)) fails e and e.kind is :forbidden
    }
  })
}

test "an admin can disable another, even the first, but not themselves" with scenarios {
  play(() => {
    ((ann, ann_id), first) = (invited("ann", :admin), signed_in("admin"))
    ann.send(Server.people.set_disabled(id_of(ann, "admin"), true))
    expect first.send(Server.people.list()) fails e and e.kind is :signed_out
    expect ann.send(Server.people.set_disabled(ann_id, true)) fails e and e.kind is :forbidden
  })
}

test "a new role doesn't show a landlord their visitors' names" with scenarios {
  play(() => {
    Agency { lou, lou_id, id, .. } = after_offer()
    _ = signed_in("admin").post_call(Server.people.set_role(lou_id, :agent))
    expect lou.send(Server.viewings.list(id)) fails e and e.kind is :forbidden
  })
}

test "by either route, a landlord is only promoted once they have no apartment" with scenarios {
  (role, is_by_invitation) = (each(Role.agent, Role.admin), each(false, true))
  play(() => {
    (Agency { lou_id, id, .. }, admin) = (agency(), signed_in("admin"))
    admin.send(Server.people.invite("max", "max@example.com", :landlord))
    max_id = id_of(admin, "max")
    promotion = if is_by_invitation {
      Server.people.invite("max", "max@example.com", role)
    } else {
      Server.people.set_role(max_id, role)
    }

    admin.send(Server.apartments.reassign(id, max_id))
    expect admin.send(promotion) fails e and e.message.contains("They have an apartment here")
    admin.send(Server.people.invite("max", "max@example.com", :landlord))

    admin.send(Server.apartments.reassign(id, lou_id))
    admin.send(promotion)
    expect admin.send(Server.apartments.reassign(id, max_id)) fails e and e.field == "landlord_id"
  })
}
