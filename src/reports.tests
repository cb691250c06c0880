import tasks
import test_tabs { BrowserTab, css, open_tab }
import server/scenarios { TestClient, anonymous, kill, start, wait }
import ../share/joining { anyone_may_join }
import ./account { expect_joining_is_refused, joined, signed_in }
import ./main { play }
import ./places { NewPlace, add_bakery, bakery, phone_row, shown }

with scenarios

pub fn report_phone(member: TestClient, id: Str, number: Str) -> Outcome {
  member.send(Server.reports.add(id, :phone, number))
}

pub fn confirm_phone(member: TestClient, id: Str, number: Str) {
  member.send(Server.reports.confirm(Seen.of(ShownValue {
    place_id: id,
    field: :phone,
    value: number,
  })))
}

test "two neighbors change one detail, despite spacing and capitals, and no other" {
  play(() => {
    (ann, bo) = (joined("ann"), joined("bo"))
    (id, other) =
      (add_bakery(ann), ann.send(Server.places.add(NewPlace { ..bakery, title: "Deli" })))
    expect bo.send(Server.reports.add(id, :address, "3 Mill Lane")) == :waiting
    expect ann.send(Server.reports.add(id, :title, "3 Mill Lane")) == :waiting
    expect ann.send(Server.reports.add(other, :address, "3 Mill Lane")) == :waiting
    expect shown(id, :address) == "12 Elm Street, in_doubt"

    expect ann.send(Server.reports.add(id, :address, " 3 MILLlane")) == :changed
    expect shown(id, :address) == "3 Mill Lane, twice_checked"
    expect shown(id) == "555 0100, unconfirmed"
      and shown(other, :address) == "12 Elm Street, in_doubt"
  })
}

test "nobody changes a value or fills a blank alone, even an admin who added the place" {
  play(() => {
    admin = signed_in("admin")
    id = add_bakery(admin)
    for _ in 0..2 {
      expect report_phone(admin, id, "555 0199") == :waiting
      expect admin.send(Server.reports.add(id, :website, "rye.example")) == :waiting
    }

    expect shown(id) == "555 0100, in_doubt" and shown(id, :website) == "blank"
    expect report_phone(admin, id, "5550100") == :backed
    expect shown(id) == "555 0100, unconfirmed"
  })
}

test "changing my mind puts a change in doubt, and doesn't undo it" {
  play(() => {
    (ann, bo) = (joined("ann"), joined("bo"))
    id = add_bakery(ann)
    for member in [copy ann, bo] { _ = report_phone(member, id, "555 0199") }
    expect report_phone(ann, id, "555 0177") == :waiting
    expect shown(id) == "555 0199, in_doubt"
  })
}

test "hours that touch match the one span that they make, and a minute's gap doesn't" {
  play(() => {
    (ann, bo) = (joined("ann"), joined("bo"))
    id = ann.send(Server.places.add(NewPlace { ..bakery, hours: "Mon–Fri 08:00–16:00" }))
    (reopens, outcome, expected) = each(
      ("12:00", Outcome.changed, "Mon–Fri 09:00–17:00, twice_checked"),
      ("12:01", Outcome.waiting, "Mon–Fri 08:00–16:00, in_doubt"),
    )

    expect ann.send(Server.reports.add(id, :hours, "Mon–Fri 09:00–12:00, {reopens}–17:00"))
      == :waiting
    expect bo.send(Server.reports.add(id, :hours, "Mon–Fri 09:00–17:00")) == outcome
    expect shown(id, :hours) == expected
  })
}

test "a report needs a member, a listed place and a value that fits" {
  play(() => {
    ann = joined("ann")
    id = add_bakery(ann)
    expect report_phone(anonymous(), id, "555 0199") fails e and e.kind is :signed_out
    expect confirm_phone(anonymous(), id, "555 0100") fails e and e.kind is :signed_out
    expect report_phone(ann, "nowhere", "555 0199") fails e and e.kind is :not_found
    expect report_phone(ann, id, "ask Sam") fails e and e.field == "value"
  })
}

test "a value can't be confirmed from a screen that's out of date" {
  play(() => {
    (ann, bo, cy) = (joined("ann"), joined("bo"), joined("cy"))
    id = add_bakery(ann)
    for member in [ann, bo] { _ = report_phone(member, id, "555 0199") }
    expect confirm_phone(cy, id, "555 0100") fails e and e.code == "changed_elsewhere"
    expect shown(id) == "555 0199, twice_checked"
  })
}

test "a member can report on one detail ten times in 24 hours" {
  play(() => {
    (ann, bo) = (joined("ann"), joined("bo"))
    id = add_bakery(ann)
    for guess in 0..10 { _ = report_phone(bo, id, "555 020{guess}") }
    expect report_phone(bo, id, "555 0210") fails e and e.message.contains("Try tomorrow")
    expect report_phone(ann, id, "555 0209") == :changed
    wait(24h)
    expect report_phone(bo, id, "555 0210") == :waiting
  })
}

test "of three people who send one correction at once, the second changes it" {
  play(() => {
    members = ["ann", "bo", "cy"].map(name => joined(name))
    id = add_bakery(members[0])
    simulate(only: [], () => {
      outcomes = tasks.map_index(3, i => report_phone(members[i], id, "555 0199"))
      expect outcomes.sorted_by(it => Int(it)) == [:backed, :waiting, :changed]
    })

    expect shown(id) == "555 0199, twice_checked"
  })
}

test "a waiting report outlasts a crash" {
  play(() => {
    (ann, bo) = (joined("ann"), joined("bo"))
    id = add_bakery(ann)
    _ = report_phone(ann, id, "555 0199")
    kill()
    start([])
    expect report_phone(bo, id, "555 0199") == :changed
  })
}

// ## Through the page

pub fn correct_phone(tab: BrowserTab, number: Str) {
  tab.click("Correct it: phone number of Rye Bakery")
  tab.type("Phone", number)
  tab.click("Send report")
  wait(2s)
}

test "a visitor watches a number be backed up, doubted and replaced" with test_tabs {
  play(() => {
    id = add_bakery(joined("ann"))
    wait(48h)
    (bo, cy) = (joined("bo").open_tab("/places/{id}"), joined("cy").open_tab("/places/{id}"))
    visitor = open_tab("/places/{id}")
    expect visitor.count(css(".detail button")) == 0

    bo.click("Still right: phone number of Rye Bakery")
    wait(2s)
    expect phone_row(visitor) == ["555 0100", "Twice checked Last backed up Mar 3, 2027"]

    correct_phone(cy, "555-0199")
    in_doubt: List<Text> = ["555 0100", "In doubt Last backed up Mar 3, 2027"]
    expect phone_row(visitor) == in_doubt and phone_row(bo) == in_doubt
    expect phone_row(cy).last() == "Waiting for a second neighbor. You found: 555 0199"

    correct_phone(bo, "5550199")
    expect bo.is_visible("Another neighbor found the same, so the directory has changed.")
    expect phone_row(visitor) == ["555 0199", "Twice checked Last backed up Mar 3, 2027"]
    expect phone_row(cy) == phone_row(visitor)
  })
}

test "the directory marks every doubt, and lists a closed place last" with test_tabs {
  play(() => {
    (ann, bo) = (joined("ann"), joined("bo"))
    id = add_bakery(ann)
    gone = ann.send(Server.places.add(NewPlace { title: "Arcade", kind: "Shops" }))
    wait(24h)
    _ = report_phone(bo, id, "555 0199")
    _ = bo.send(Server.reports.add(id, :address, "12 elm street"))
    _ = bo.send(Server.reports.add(id, :status, "Closed for now"))
    for member in [ann, bo] {
      _ = member.send(Server.reports.add(gone, :status, "Closed for good"))
    }

    tab = open_tab("/")
    expect tab.texts(css("li header p")) == ["Food and drink", "Shops Closed for good"]
    expect tab.texts(css(".line p")) == ["555 0100", "12 Elm Street"]
    expect tab.texts(css(".line small"))
      == ["In doubt Backed up Mar 1, 2027", "Twice checked Backed up Mar 2, 2027"]
    expect tab.texts(css(".doubts")) == ["In doubt: status"]
  })
}

test "a name matches whichever apostrophe it's typed with, but not without one" with test_tabs {
  play(() => {
    (ann, bo, cy) = (joined("ann"), joined("bo"), joined("cy"))
    place = NewPlace { ..bakery, address: "1 Elm St" }
    id = ann.send(Server.places.add(place))
    _ = ann.send(Server.reports.add(id, :title, "Joe’s"))
    _ = bo.send(Server.reports.add(id, :title, "Joes"))
    expect shown(id, :title) == "Rye Bakery, in_doubt"
    _ = cy.send(Server.reports.add(id, :title, "JOE'S"))
    expect shown(id, :title) == "Joe’s, twice_checked"

    tab = open_tab("/")
    tab.type("Search", "joe's")
    expect tab.texts(css("li h2")) == ["Joe’s"]
    expect bo.send(Server.places.add(NewPlace { ..place, title: "Joe's" })) fails e
      and e.message.contains("already listed")
  })
}

test "a correction to the hours starts from the accepted ones" with test_tabs {
  play(() => {
    ann = joined("ann")
    id = ann.send(Server.places.add(NewPlace { ..bakery, hours: "Mon–Sat 09:00–17:00" }))
    _ = ann.send(Server.reports.add(id, :hours, "Mon–Fri 09:00–17:00; Sat 10:00–14:00"))
    tab = joined("bo").open_tab("/places/{id}")
    tab.click("Correct it: hours of Rye Bakery")
    tab.click("Add other days or times")
    tab.click("Sun, line 2")
    tab.click("Remove line 2")
    tab.click("Add other days or times")
    tab.click("Sat, line 2")
    tab.type("Opens, line 2", "10:00")
    tab.type("Closes, line 2", "14:00")
    tab.click("Send report")
    expect tab.is_visible("Sat has two sets of hours that overlap.")

    tab.click("Sat, line 1")
    tab.click("Send report")
    expect shown(id, :hours) == "Mon–Fri 09:00–17:00; Sat 10:00–14:00, twice_checked"
  })
}

test "Still right is refused if the change overtakes it" with test_tabs {
  play(() => {
    (ann, bo) = (joined("ann"), joined("bo"))
    id = add_bakery(ann)
    tab = joined("cy").open_tab("/places/{id}")
    tab.set_network(:late_request(2s))
    tab.click("Still right: phone number of Rye Bakery")
    for member in [ann, bo] { _ = report_phone(member, id, "555 0199") }
    wait(5s)
    expect tab.has_text(css("body"), "changed since you saw it")
    expect shown(id) == "555 0199, twice_checked"
  })
}

test "a tap beside the dialog doesn't throw away a correction" with test_tabs {
  play(() => {
    ann = joined("ann")
    tab = ann.open_tab("/places/{add_bakery(ann)}")
    tab.click("Correct it: phone number of Rye Bakery")
    tab.type("Phone", "555 0199")
    tap_beside_dialog(tab)
    expect tab.count(css("dialog")) == 1 and tab.value("Phone") == "555 0199"
  })
}

test "a tap beside the dialog doesn't throw away the form to join" with test_tabs {
  play(() => {
    if not anyone_may_join { return expect_joining_is_refused() }
    tab = open_tab("/")
    tab.click("Join or sign in")
    tab.click("Create an account")
    tab.type("Email", "ann@example.com")
    tab.type("Name", "ann")
    tab.type("Password", "a-password")
    tab.click("Join")
    tap_beside_dialog(tab)
    expect tab.is_visible("We've emailed you a code.")
  })
}

// This runs its test in Chromium, since the simulated browser has no layout.
pub fn tap_beside_dialog(tab: BrowserTab) {
  tab.point_at(css("dialog"), -20.0, -20.0)
  tab.pointer_down()
  tab.pointer_up()
}
