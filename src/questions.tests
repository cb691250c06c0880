import server/scenarios { TestClient, anonymous }
import ./account { joined, signed_in }
import ./main { play }
import ./places { NewPlace, bakery, shown }
import ./reports
import ./checks
import ./history
import ./desk
import ./keeping

with scenarios

// Ann adds the place that the cases start from. Returns her, and its id.
pub fn rye_bakery() -> (TestClient, Text) {
  ann = joined("ann")
  place = NewPlace { ..bakery, address: "1 Elm St", phone: "212 555 0100", website: "rye.com" }
  id = ann.send(Server.places.add(place))
  (ann, id)
}

// She joins, and reports a value that then waits.
pub fn reporter(name: Str, id: Str, value: Str, field: Field = :address) -> TestClient {
  member = joined(name)
  expect member.send(Server.reports.add(id, field, value)) == :waiting
  member
}

// The place's page and her list have to agree.
pub fn questions_of(member: TestClient, id: Str, field: Field = :address) -> List<Question> {
  on_page = copy member.send(Server.questions.at_place(id)).get(field) else []
  checks = member.send(Server.checks.list()).flat_map(it => it.checks)
  expect checks.flat_map(it => it.questions).filter(it => it.place_id == id and it.field == field)
    == on_page
  on_page
}

// The wordings that she's asked about.
pub fn asked(member: TestClient, id: Str, field: Field = :address) -> List<Text> {
  questions_of(member, id, field).map(it => it.other.value)
}

// Whether the text is in any reply that this person can get about the place.
fn is_sent(person: TestClient, id: Str, text: Str) -> Bool {
  [
    person.post_call(Server.places.list()),
    person.post_call(Server.places.one(id)),
    person.post_call(Server.checks.list()),
    person.post_call(Server.history.list(id, :address)),
    person.post_call(Server.reports.my_waiting(id)),
    person.post_call(Server.questions.at_place(id)),
    person.post_call(Server.desk.reports()),
  ].any(reply => reply.contains(text))
}

test "the authors of two close corrections are asked, and nobody else is sent either" {
  play(() => {
    (ann, id) = rye_bakery()
    bo = reporter("bo", id, "14 Mill Street")
    expect asked(bo, id) == [] and bo.send(Server.checks.count()) == 5

    cy = reporter("cy", id, "14 Mill St")
    expect shown(id, :address) == "1 Elm St, in_doubt"
    expect asked(cy, id) == ["14 Mill Street"] and asked(bo, id) == ["14 Mill St"]
    expect bo.send(Server.checks.count()) == 6 and cy.send(Server.checks.count()) == 6

    di = reporter("di", id, "15 Mill St")
    expect asked(di, id) == [] and di.send(Server.checks.count()) == 5
    expect is_sent(cy, id, "14 Mill Street")
    for outsider in [di, ann, anonymous()] { expect not is_sent(outsider, id, "14 Mill") }
  })
}

test "several questions come oldest first and count as one detail, even about a blank" {
  play(() => {
    id = joined("ann").send(Server.places.add(NewPlace { ..bakery, address: none }))
    (bo, cy) = (reporter("bo", id, "14 Mill Street"), reporter("cy", id, "14 Mill St"))
    _ = reporter("di", id, "14, Mill St")
    expect asked(cy, id) == ["14 Mill Street", "14, Mill St"]
    expect cy.send(Server.checks.count()) == 5

    _ = bo.send(Server.reports.add(id, :address, "14 Mill Street"))
    expect asked(cy, id) == ["14, Mill St", "14 Mill Street"]
  })
}

test "nobody is asked while the place is hidden, not even a keeper" {
  play(() => {
    (id, admin) = (rye_bakery().1, signed_in("admin"))
    cy = reporter("cy", id, "14 Mill St")
    _ = admin.send(Server.reports.add(id, :address, "14 Mill Street"))
    admin.send(Server.keeping.set_hidden(id, true))
    expect asked(admin, id) == [] and cy.send(Server.checks.count()) == 0
    expect not is_sent(cy, id, "14 Mill")

    admin.send(Server.keeping.set_hidden(id, false))
    expect asked(admin, id) == ["14 Mill St"] and asked(cy, id) == ["14 Mill Street"]
  })
}

test "a question is still put about a place that has closed for good" {
  play(() => {
    id = rye_bakery().1
    (bo, cy) = (reporter("bo", id, "14 Mill Street"), reporter("cy", id, "14 Mill St"))
    for member in [bo, copy cy] {
      _ = member.send(Server.reports.add(id, :status, "Closed for good"))
    }

    expect asked(cy, id) == ["14 Mill Street"] and cy.send(Server.checks.count()) == 1
  })
}
