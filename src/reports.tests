import tasks
import server/scenarios { TestClient, anonymous, kill, start, wait }
import ./account { joined, signed_in }
import ./main { play }
import ./places { NewPlace, add_bakery, bakery, shown }

with scenarios

pub fn report_phone(member: TestClient, id: Str, number: Str) -> Outcome {
  member.send(Server.reports.add(id, :phone, number))
}

pub fn confirm_phone(member: TestClient, id: Str, number: Str) {
  member.send(Server.reports.confirm(Seen.of(ShownValue {
    place_id: id,
    field: :phone,
    value: number,
  })))
}

test "two neighbors change one detail, despite spacing and capitals, and no other" {
  play(() => {
    (ann, bo) = (joined("ann"), joined("bo"))
    (id, other) =
      (add_bakery(ann), ann.send(Server.places.add(NewPlace { ..bakery, title: "Deli" })))
    expect bo.send(Server.reports.add(id, :address, "3 Mill Lane")) == :waiting
    expect ann.send(Server.reports.add(id, :title, "3 Mill Lane")) == :waiting
    expect ann.send(Server.reports.add(other, :address, "3 Mill Lane")) == :waiting
    expect shown(id, :address) == "12 Elm Street, in_doubt"

    expect ann.send(Server.reports.add(id, :address, " 3 MILLlane")) == :changed
    expect shown(id, :address) == "3 Mill Lane, twice_checked"
    expect shown(id) == "555 0100, unconfirmed"
      and shown(other, :address) == "12 Elm Street, in_doubt"
  })
}

test "nobody changes a value or fills a blank alone, even an admin who added the place" {
  play(() => {
    admin = signed_in("admin")
    id = add_bakery(admin)
    for _ in 0..2 {
      expect report_phone(admin, id, "555 0199") == :waiting
      expect admin.send(Server.reports.add(id, :website, "rye.example")) == :waiting
    }

    expect shown(id) == "555 0100, in_doubt" and shown(id, :website) == "blank"
    expect report_phone(admin, id, "5550100") == :backed
    expect shown(id) == "555 0100, unconfirmed"
  })
}

test "a report needs a member, a listed place and a value that fits" {
  play(() => {
    ann = joined("ann")
    id = add_bakery(ann)
    expect report_phone(anonymous(), id, "555 0199") fails e and e.kind is :signed_out
    expect confirm_phone(anonymous(), id, "555 0100") fails e and e.kind is :signed_out
    expect report_phone(ann, "nowhere", "555 0199") fails e and e.kind is :not_found
    expect report_phone(ann, id, "ask Sam") fails e and e.field == "value"
  })
}

test "a value can't be confirmed from a screen that's out of date" {
  play(() => {
    (ann, bo, cy) = (joined("ann"), joined("bo"), joined("cy"))
    id = add_bakery(ann)
    for member in [ann, bo] { _ = report_phone(member, id, "555 0199") }
    expect confirm_phone(cy, id, "555 0100") fails e and e.code == "changed_elsewhere"
    expect shown(id) == "555 0199, twice_checked"
  })
}

test "a member can report on one detail ten times in 24 hours" {
  play(() => {
    (ann, bo) = (joined("ann"), joined("bo"))
    id = add_bakery(ann)
    for guess in 0..10 { _ = report_phone(bo, id, "555 020{guess}") }
    expect report_phone(bo, id, "555 0210") fails e and e.message.contains("Try tomorrow")
    expect report_phone(ann, id, "555 0209") == :changed
    wait(24h)
    expect report_phone(bo, id, "555 0210") == :waiting
  })
}

test "of three people who send one correction at once, the second changes it" {
  play(() => {
    members = ["ann", "bo", "cy"].map(name => joined(name))
    id = add_bakery(members[0])
    simulate(only: [], () => {
      outcomes = tasks.map_index(3, i => report_phone(members[i], id, "555 0199"))
      expect outcomes.sorted_by(it => Int(it)) == [:backed, :waiting, :changed]
    })

    expect shown(id) == "555 0199, twice_checked"
  })
}

test "a waiting report outlasts a crash" {
  play(() => {
    (ann, bo) = (joined("ann"), joined("bo"))
    id = add_bakery(ann)
    _ = report_phone(ann, id, "555 0199")
    kill()
    start([])
    expect report_phone(bo, id, "555 0199") == :changed
  })
}
