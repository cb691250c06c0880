import test_tabs { open_tab }
import server/scenarios { TestClient, anonymous }
import ./account { joined }
import ./main { play }

with scenarios

pub const bakery = NewPlace {
  title: "Rye Bakery",
  kind: "Food and drink",
  address: "12 Elm Street",
  phone: "555 0100",
}

// Returns the place's id.
pub fn add_bakery(member: TestClient) -> Text { member.send(Server.places.add(bakery)) }

// What a visitor is told of one detail, as in "555 0100, in_doubt".
pub fn shown(id: Str, field: Field = :phone) -> Text {
  listing = anonymous().send(Server.places.one(id))
  accepted = listing.details.get(field) else return "blank"
  "{accepted.value}, {accepted.mark.name}"
}

test "a member adds a place, and its opening values show at once" {
  play(() => {
    id = add_bakery(joined("ann"))
    expect shown(id) == "555 0100, unconfirmed" and shown(id, :website) == "blank"
    expect shown(id, :status) == "In business, unconfirmed"
  })
}

test "a visitor can't add a place, and nobody can add one twice or with a bad value" {
  play(() => {
    expect add_bakery(anonymous()) fails e and e.kind is :signed_out
    ann = joined("ann")
    expect ann.send(Server.places.add(NewPlace { ..bakery, phone: "ask" })) fails e
      and e.field == "phone"
    _ = add_bakery(ann)
    expect ann.send(Server.places.add(NewPlace { ..bakery, title: "RYE  bakery" })) fails e
      and e.message.contains("already listed")
    _ = ann.send(Server.places.add(NewPlace { ..bakery, address: "3 Mill Lane" }))
    expect anonymous().send(Server.places.list()).size == 2
  })
}

test "a new directory tells a visitor that it's empty" with test_tabs {
  play(() => { expect open_tab("/").is_visible("Nothing is listed yet") })
}
