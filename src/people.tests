import test_tabs { css, open_tab }
import server/scenarios { TestClient, anonymous, checkpoint }
import ./account { address_of, mailed_code, signed_in }
import ./main { play }
import ./people
import ./places { add_bakery }
import ./reset
import ./roles { Role }

// Returns someone whom the admin has invited, and their account's id.
pub fn invited(name: Str, role: Role = :member) -> (TestClient, Text) {
  (admin, since) = (signed_in("admin"), checkpoint())
  admin.send(Server.people.invite(name.cut('@').0, address_of(name), role))
  anonymous().send(Server.reset.set_password(mailed_code(name, since), "a-password"))
  (signed_in(name), id_of(admin, name))
}

pub fn id_of(staff: TestClient, name: Str) -> Text {
  everyone = staff.send(Server.people.list())
  copy (everyone.first_where(it => it.email == address_of(name)) else panic("not listed")).id
}

test "an admin invites someone as a keeper, demotes them, and disables them"
    with scenarios, test_tabs {
  play(() => {
    (office, since) = (signed_in("admin").open_tab("/account"), checkpoint())
    office.click("People")
    office.type("Their name", "ann")
    office.type("Their email", "ann@example.com")
    office.type("Their role", "keeper")
    office.click("Invite")
    anonymous().send(Server.reset.set_password(mailed_code("ann", since), "a-password"))

    ann = signed_in("ann")
    expect ann.send(Server.people.list()).size == 2
    office.click("Make ann@example.com member")
    expect ann.send(Server.people.list()) fails e and e.kind is :forbidden
    office.click("Disable ann@example.com")
    expect ann.send(Server.people.list()) fails e and e.kind is :signed_out
  })
}

test "keepers can't give a role, or change their equals or an admin" with scenarios {
  play(() => {
    ((ann, _), _) = (invited("ann", :keeper), invited("bo", :keeper))
    inviting = Server.people.invite("cy", "cy@example.com", :keeper)
    expect ann.send(inviting) fails e and e.kind is :forbidden
    for person in ann.send(Server.people.list()) {
      expect ann.send(Server.people.set_disabled(person.id, true)) fails e and e.kind is :forbidden
    }
  })
}

test "an admin can disable another, even the first, but not themselves" with scenarios {
  play(() => {
    ((ann, ann_id), first) = (invited("ann", :admin), signed_in("admin"))
    ann.send(Server.people.set_disabled(id_of(ann, "admin"), true))
    expect first.send(Server.people.list()) fails e and e.kind is :signed_out
    expect ann.send(Server.people.set_disabled(ann_id, true)) fails e and e.kind is :forbidden
  })
}

test "an account's address is set apart, and one that's in its name isn't"
    with scenarios, test_tabs {
  play(() => {
    admin = signed_in("admin")
    admin.send(Server.people.invite("Ed Jones", "ed.jones@gmail.com", :member))
    admin.send(Server.people.invite("Ed Jones (ed.jones@gmail.com)", "eve@example.com", :member))
    tab = admin.open_tab("/people")
    expect tab.texts(css("li .email"))
      == ["admin@example.com", "ed.jones@gmail.com", "eve@example.com"]
    expect tab.texts(css("li bdi")) == ["Admin", "Ed Jones", "Ed Jones (ed.jones@gmail.com)"]
  })
}

fn expect_header_fits(name: Str, widths: [Int]) {
  _ = add_bakery(signed_in("admin"))  // This gives To check a count.
  since = checkpoint()
  signed_in("admin").send(Server.people.invite(name, "kay@example.com", :keeper))
  anonymous().send(Server.reset.set_password(mailed_code("kay", since), "a-password"))
  tab = signed_in("kay").open_tab("/")
  for width in widths {
    tab.resize(width, 800)
    menu = tab.bounding_box("Your menu")
    expect tab.bounding_boxes(css(".shell > header a")).all(link => not link.overlaps(menu))
    expect not tab.overflows_horizontally(css("html"))
  }
}

test "her name isn't drawn over the links beside it" with scenarios, test_tabs {
  play(() => expect_header_fits("Katherine Johnson", [820]))
}

test "that holds for the widest name, at any width" with scenarios, test_tabs {
  set_time_limit(5m)
  play(() => expect_header_fits("W".repeat(100), [360] + List.filled_by(18, i => 769 + 32 * i)))
}
