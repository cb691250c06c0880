import calls { Seen }
import server/access_test { Customer }
import server/scenarios { Reply, TestClient, anonymous, checkpoint, wait }
import server/two_worlds
import ./account { joined, mailed_code, signed_in }
import ./keeping { ReportId, seen_by }
import ./main { play }
import ./people { invited }
import ./places { NewPlace, add_bakery, bakery, rye_again }
import ./reports { report_phone }
import ./reset
import ./state { Correction, Question }
import ./desk
import ./history
import ./questions { question_of, rye_bakery }

// This fails if a user can see or change what's another's, or use what's only for keepers. It
// finds each export by itself, and the list has those that are meant to be shared.
test "each route keeps users apart" with scenarios {
  set_time_limit(5m)
  access_test.run(play, set_up_users, [
    :shared("/_calls/account/join"),
    :shared("/_calls/reset/*"),
    :shared("/_calls/checks/*"),
    :shared("/_calls/history/list"),
    :shared("/_calls/places/*"),
    :shared("/_calls/questions/*"),
    :shared("/_calls/reports/*"),
  ])
}

// two_worlds can't make up a question or an offer to answer, so `try_prying` makes these calls
// instead. They're refused there, so `add_details` also has a test in which it isn't.
const answers: List<Text> = [
  "POST /_calls/questions/take_up",
  "POST /_calls/questions/deny",
  "POST /_calls/places/add_details",
]

const reports_and_answers = answers + ["POST /_calls/reports/add"]

// The test above lets a `:shared` route send anything. This one plays a scene twice, changing only
// a secret, and fails if any route then sends an outsider something different.
test "only keepers can tell what a member's email address is" with scenarios {
  set_time_limit(5m)
  two_worlds.run(play, worlds => {
    (admin, (bo, _)) = (signed_in("admin"), invited("bo"))
    _ = worlds.secretly_either(
      owner: admin,
      outsiders: [bo, anonymous()],
      () => admin.post_call(Server.people.invite("Ann", "ann@example.com", :member)),
      () => admin.post_call(Server.people.invite("Ann", "amy@example.com", :member)),
    )

    id = add_bakery(bo)
    _ = bo.send(Server.places.add_details(id, bakery))
    try_prying([bo, anonymous()], ReportId { place_id: id, field: :phone, position: 1 })
  }, except: answers)
}

test "that holds for the author of a report that members may read" with scenarios {
  set_time_limit(5m)
  two_worlds.run(play, worlds => {
    (admin, bo) = (signed_in("admin"), joined("bo"))
    (sam, other_sam) = (joined("sam@example.com"), joined("sam@example.org"))
    report = ReportId { place_id: add_bakery(bo), field: :phone, position: 1 }
    backing = Server.reports.add(report.place_id, :phone, "555 0100")
    _ = worlds.secretly_either(
      owner: admin,
      outsiders: [bo, anonymous()],
      () => sam.post_call(backing),
      () => other_sam.post_call(backing),
    )

    expect bo.send(Server.history.list(report.place_id, :phone)).entries[0].author == "sam"
    try_prying([bo, anonymous()], report)
    reset_passwords([bo, anonymous()])
  }, except: answers)
}

// Reporting the very same value is meant to tell, since that gets it accepted.
test "no other member, and no visitor, can tell what a correction says" with scenarios {
  set_time_limit(5m)
  two_worlds.run(play, worlds => {
    (ann, bo) = (joined("ann"), joined("bo"))
    id = add_bakery(bo)
    _ = worlds.secretly_either(
      owner: ann,
      outsiders: [bo, anonymous()],
      () => ann.post_call(Server.reports.add(id, :phone, "555 0177")),
      () => ann.post_call(Server.reports.add(id, :phone, "555 0199")),
    )

    expect bo.send(Server.reports.add(id, :phone, "555 0178")) == :waiting
    try_prying([bo, anonymous()], ReportId { place_id: id, field: :phone, position: 1 })
    reset_passwords([bo, anonymous()])
  }, except: reports_and_answers)
}

// Above, Bo reports last, which would hide a leak of just the newest correction.
test "that holds for the newest correction to any field" with scenarios {
  set_time_limit(5m)
  two_worlds.run(play, worlds => {
    (ann, bo) = (joined("ann"), joined("bo"))
    id = add_bakery(bo)
    _ = worlds.secretly_either(
      owner: ann,
      outsiders: [bo, anonymous()],
      () => correct_everything(ann, id, 1),
      () => correct_everything(ann, id, 2),
    )

    try_prying([bo, anonymous()], ReportId { place_id: id, field: :phone, position: 1 })
    reset_passwords([bo, anonymous()])
  }, except: reports_and_answers)
}

test "a form of wrong guesses at a listed place doesn't tell either" with scenarios {
  set_time_limit(5m)
  two_worlds.run(play, worlds => {
    (ann, bo) = (joined("ann"), joined("bo"))
    id = add_bakery(bo)
    _ = worlds.secretly_either(
      owner: ann,
      outsiders: [bo, anonymous()],
      () => correct_everything(ann, id, 1),
      () => correct_everything(ann, id, 2),
    )

    guesses = NewPlace { ..bakery, kind: "Shops", phone: "555 0178", website: "rye3.example" }
    expect bo.send(Server.places.add_details(id, guesses)).get(:phone) == :waiting
    try_prying([bo, anonymous()], ReportId { place_id: id, field: :phone, position: 1 })
    reset_passwords([bo, anonymous()])
  }, except: reports_and_answers)
}

fn correct_everything(member: TestClient, id: Str, choice: Int) -> Reply {
  replies = Field.all.map(field => {
    value: Text = match field {
      :title | :address | :phone => "555 017{choice}"
      :hours => "Mon 0{choice}:00–17:00"
      :website => "rye{choice}.example"
      :kind | :entrance | :status => copy field.choices()[choice]
    }

    member.post_call(Server.reports.add(id, field, value))
  })

  expect replies.all(reply => reply.status() == 200)
  copy replies[0]
}

// Using the wording is meant to tell, since its report is then accepted, and open to members.
test "a neighbor who is asked about a wording can't tell who wrote it" with scenarios {
  set_time_limit(5m)
  two_worlds.run(play, worlds => {
    (ann, bo, cy) = (joined("ann"), joined("bo"), joined("cy"))
    id = add_bakery(bo)
    _ = report_phone(bo, id, "555 0199")
    _ = worlds.secretly_either(
      owner: ann,
      outsiders: [bo, anonymous()],
      () => ann.post_call(Server.reports.add(id, :phone, "212 555 0199")),
      () => cy.post_call(Server.reports.add(id, :phone, "212 555 0199")),
    )

    expect question_of(bo, id, :phone).other.value == "212 555 0199"
    try_prying([bo, anonymous()], ReportId { place_id: id, field: :phone, position: 1 })
    reset_passwords([bo, anonymous()])
  }, except: reports_and_answers)
}

test "nor can she tell a wording that came on a form from a later one" with scenarios {
  set_time_limit(5m)
  two_worlds.run(play, worlds => {
    (id, bo, cy, di) = (rye_bakery().1, joined("bo"), joined("cy"), joined("di"))
    website = "www.ryebread.com"
    _ = worlds.secretly_either(
      owner: bo,
      outsiders: [cy, anonymous()],
      () => {
        reply = bo.post_call(Server.places.add_details(id, NewPlace { ..rye_again, website }))
        wait(1h)
        reply
      },
      () => {
        _ = bo.send(Server.places.add_details(id, rye_again))
        wait(10m)
        di.post_call(Server.reports.add(id, :website, website))
      },
    )

    _ = cy.send(Server.reports.add(id, :website, "ryebread.com"))
    expect question_of(cy, id, :website).other.value == website
    try_prying([cy, anonymous()], ReportId { place_id: id, field: :website, position: 1 })
    reset_passwords([cy, anonymous()])
  }, except: reports_and_answers)
}

// Each world has two sealed reports and a doubt, so the count and the mark are the same.
test "no member can tell when others' sealed reports were made, or what became of them"
    with scenarios {
  set_time_limit(5m)
  two_worlds.run(play, worlds => {
    (ann, bo, cy, di) = (joined("ann"), joined("bo"), joined("cy"), joined("di"))
    (admin, id, noon) = (signed_in("admin"), add_bakery(bo), Clock.now() + 3h)
    _ = worlds.secretly_either(
      owner: ann,
      outsiders: [bo, anonymous()],
      () => {
        _ = report_phone(ann, id, "555 0177")
        _ = report_phone(ann, id, "555 0188")
        reply = back_phone_at(noon, di, id)
        wait(1m)
        reply
      },
      () => {
        reply = back_phone_at(noon, di, id)
        _ = (report_phone(cy, id, "555 0199"), report_phone(ann, id, "555 0100"))
        admin.send(Server.keeping.strike(seen_by(admin, id, 3), "She never called"))
        reply
      },
    )

    try_prying([bo, anonymous()], ReportId { place_id: id, field: :phone, position: 1 })
    reset_passwords([bo, anonymous()])
  }, except: reports_and_answers)
}

fn back_phone_at(moment: Moment, member: TestClient, id: Str) -> Reply {
  wait(moment - Clock.now())
  member.post_call(Server.reports.add(id, :phone, "555 0100"))
}

test "the other author can't tell that she has said no" with scenarios {
  set_time_limit(5m)
  two_worlds.run(play, worlds => {
    (ann, bo) = (joined("ann"), joined("bo"))
    id = add_bakery(bo)
    _ = (report_phone(bo, id, "555 0199"), report_phone(ann, id, "212 555 0199"))
    denying = Server.questions.deny(question_of(ann, id, :phone))
    _ = worlds.secretly(owner: ann, outsiders: [bo, anonymous()], () => ann.post_call(denying))
    try_prying([bo, anonymous()], ReportId { place_id: id, field: :phone, position: 1 })
    reset_passwords([bo, anonymous()])
  }, except: answers)
}

test "a visitor can't tell who backed a value" with scenarios {
  set_time_limit(5m)
  two_worlds.run(play, worlds => {
    (ann, bo) = (joined("ann"), joined("bo"))
    backing = Server.reports.add(add_bakery(joined("cy")), :phone, "555 0100")
    _ = worlds.secretly_either(
      owner: ann,
      outsiders: [anonymous()],
      () => ann.post_call(backing),
      () => bo.post_call(backing),
    )

    reset_passwords([anonymous()])
  })
}

test "no other member can tell if a correction goes back to an earlier value" with scenarios {
  set_time_limit(5m)
  two_worlds.run(play, worlds => {
    (ann, bo) = (joined("ann"), joined("bo"))
    id = add_bakery(bo)
    for member in [copy ann, copy bo] { _ = report_phone(member, id, "555 0177") }
    _ = worlds.secretly_either(
      owner: ann,
      outsiders: [bo, anonymous()],
      () => ann.post_call(Server.reports.add(id, :phone, "555 0100")),
      () => ann.post_call(Server.reports.add(id, :phone, "555 0199")),
    )

    expect report_phone(bo, id, "555 0178") == :waiting
    try_prying([bo, anonymous()], ReportId { place_id: id, field: :phone, position: 3 })
    reset_passwords([bo, anonymous()])
  }, except: reports_and_answers)
}

test "no other member can tell why a report was struck, even one that agreed" with scenarios {
  set_time_limit(5m)
  two_worlds.run(play, worlds => {
    (ann, bo, admin) = (joined("ann"), joined("bo"), signed_in("admin"))
    report = ReportId { place_id: add_bakery(bo), field: :phone, position: 1 }
    expect report_phone(ann, report.place_id, "555 0100") == :backed
    seen = Seen.of(admin.send(Server.keeping.preview(report)))
    _ = worlds.secretly_either(
      owner: admin,
      outsiders: [bo, anonymous()],
      () => admin.post_call(Server.keeping.strike(seen, "She never called")),
      () => admin.post_call(Server.keeping.strike(seen, "She owns it")),
    )

    struck = Seen.of(admin.send(Server.keeping.preview(report)))
    for outsider in [copy bo, anonymous()] {
      expect outsider.send(Server.keeping.restore(struck)) fails e
        and e.kind is :forbidden | :signed_out
    }

    try_prying([bo, anonymous()], report)
    reset_passwords([bo, anonymous()])
  }, except: answers)
}

test "only keepers can tell what a hidden place is called" with scenarios {
  set_time_limit(5m)
  two_worlds.run(play, worlds => {
    (bo, admin) = (joined("bo"), signed_in("admin"))
    _ = worlds.secretly_either(
      owner: admin,
      outsiders: [bo, anonymous()],
      () => add_and_hide(admin, bakery),
      () => add_and_hide(admin, NewPlace { ..bakery, title: "Oat Bakery" }),
    )

    _ = add_bakery(bo)  // It would tell if this were refused as a duplicate.
    hidden = admin.send(Server.desk.hidden_places())[0].id
    try_prying([bo, anonymous()], ReportId { place_id: hidden, field: :title, position: 0 })
    reset_passwords([bo, anonymous()])
  }, except: answers)
}

fn add_and_hide(keeper: TestClient, place: NewPlace) -> Reply {
  keeper.post_call(Server.keeping.set_hidden(keeper.send(Server.places.add(place)), true))
}

// Where the secret is a phone number, this question guesses it in one of the two worlds.
fn try_prying(outsiders: [TestClient], report: ReportId) {
  question = Question {
    place_id: report.place_id,
    field: report.field,
    own: Correction { position: report.position + 1, value: "555 0178" },
    other: Correction { position: report.position, value: "555 0177" },
  }

  for outsider in outsiders {
    expect outsider.send(Server.keeping.preview(report)) fails e
      and e.kind is :forbidden | :signed_out
    pairing = Server.keeping.set_paired(
      report.place_id,
      report.field,
      report.position,
      report.position + 1,
      true,
    )
    expect outsider.send(pairing) fails e and e.kind is :forbidden | :signed_out
    expect outsider.send(Server.questions.take_up(question)) fails _
    expect outsider.send(Server.questions.deny(question)) fails _
    for title in ["Rye Bakery", "Oat Bakery"] {
      _ = outsider.post_call(Server.places.only_match(NewPlace { ..bakery, title }))
    }

    guess = NewPlace { ..bakery, title: "Oat Bakery", phone: "555 0177" }
    expect outsider.send(Server.places.add_details(report.place_id, guess)) fails _
  }
}

// two_worlds can't make up a mailed code, so this has each outsider use a real one.
fn reset_passwords(outsiders: [TestClient]) {
  for i, outsider in outsiders {
    (_, since) = (joined("spare-{i}"), checkpoint())
    outsider.send(Server.reset.send_link("spare-{i}@example.com"))
    outsider.send(Server.reset.set_password(mailed_code("spare-{i}", since), "another-password"))
  }
}

// List what a lower role may use after `except`, so that a route that's added later is refused too.
const only_for_admins = """
  /_calls/people/* except /_calls/people/list /_calls/people/invite /_calls/people/withdraw
  /_calls/people/set_disabled
  """

// This is called for each of two users, on one server. If the test can't make an export work, it
// prints a line to add here, and a release waits for that.
fn set_up_users(name: Str) -> Customer {
  (user, signed_out, admin) = (joined(name), joined("old-{name}"), signed_in("admin"))
  expect signed_out.post("/_calls/sign_out", "").status() == 204
  ((clerk, _), (leaver, leaver_id)) =
    (invited("clerk-{name}", :keeper), invited("left-{name}", :keeper))

  // A preview only works on a detail that has a report, so this place has every one.
  place_id = user.send(Server.places.add(NewPlace {
    ..bakery,
    title: "{name}'s bakery",
    hours: "Mon 09:00–17:00",
    website: "{name}.example",
    entrance: "Step-free",
  }))

  for field in Field.all {
    _ = admin.send(Server.keeping.preview(ReportId { place_id, field, position: 0 }))
  }

  _ = admin.send(Server.desk.reports())
  Customer {
    people: [user],
    staff: [copy admin, copy clerk],  // They may see every user's data.
    staff_only: ["/_calls/desk/*", "/_calls/keeping/*", "/_calls/people/*"],
    refused: [(signed_out, "/_calls/account/is_admin"), (clerk, only_for_admins)],
    leavers: [(leaver, admin.new_call(Server.people.set_disabled(leaver_id, true)))],
  }
}
