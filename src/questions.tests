import calls { Seen }
import tasks
import test_tabs { BrowserTab, css }
import server/scenarios { TestClient, anonymous, kill, start, wait }
import ./account { joined, signed_in }
import ./main { play }
import ./places { NewPlace, bakery, shown }
import ./reports
import ./checks
import ./history { story }
import ./desk
import ./keeping { ReportId }

with scenarios

// Ann adds the place that the cases start from. Returns her, and its id.
pub fn rye_bakery() -> (TestClient, Text) {
  ann = joined("ann")
  place = NewPlace { ..bakery, address: "1 Elm St", phone: "212 555 0100", website: "rye.com" }
  id = ann.send(Server.places.add(place))
  (ann, id)
}

// She joins, and reports a value that then waits.
pub fn reporter(name: Str, id: Str, value: Str, field: Field = :address) -> TestClient {
  member = joined(name)
  expect member.send(Server.reports.add(id, field, value)) == :waiting
  member
}

// The place's page and her list have to agree.
pub fn questions_of(member: TestClient, id: Str, field: Field = :address) -> List<Question> {
  on_page = copy member.send(Server.questions.at_place(id)).get(field) else []
  checks = member.send(Server.checks.list()).flat_map(it => it.checks)
  expect checks.flat_map(it => it.questions).filter(it => it.place_id == id and it.field == field)
    == on_page
  on_page
}

// The wordings that she's asked about.
pub fn asked(member: TestClient, id: Str, field: Field = :address) -> List<Text> {
  questions_of(member, id, field).map(it => it.other.value)
}

// Whether the text is in any reply that this person can get about the place.
fn is_sent(person: TestClient, id: Str, text: Str) -> Bool {
  [
    person.post_call(Server.places.list()),
    person.post_call(Server.places.one(id)),
    person.post_call(Server.checks.list()),
    person.post_call(Server.history.list(id, :address)),
    person.post_call(Server.reports.my_waiting(id)),
    person.post_call(Server.questions.at_place(id)),
    person.post_call(Server.desk.reports()),
    person.post_call(Server.desk.waiting_groups()),
  ].any(reply => reply.contains(text))
}

test "the authors of two close corrections are asked, and nobody else is sent either" {
  play(() => {
    (ann, id) = rye_bakery()
    bo = reporter("bo", id, "14 Mill Street")
    expect asked(bo, id) == [] and bo.send(Server.checks.count()) == 5

    cy = reporter("cy", id, "14 Mill St")
    expect shown(id, :address) == "1 Elm St, in_doubt"
    expect asked(cy, id) == ["14 Mill Street"] and asked(bo, id) == ["14 Mill St"]
    expect bo.send(Server.checks.count()) == 6 and cy.send(Server.checks.count()) == 6

    di = reporter("di", id, "15 Mill St")
    expect asked(di, id) == [] and di.send(Server.checks.count()) == 5
    expect is_sent(cy, id, "14 Mill Street")
    for outsider in [di, ann, anonymous()] { expect not is_sent(outsider, id, "14 Mill") }
  })
}

test "several questions come oldest first and count as one detail, even about a blank" {
  play(() => {
    id = joined("ann").send(Server.places.add(NewPlace { ..bakery, address: none }))
    (bo, cy) = (reporter("bo", id, "14 Mill Street"), reporter("cy", id, "14 Mill St"))
    _ = reporter("di", id, "14, Mill St")
    expect asked(cy, id) == ["14 Mill Street", "14, Mill St"]
    expect cy.send(Server.checks.count()) == 5

    _ = bo.send(Server.reports.add(id, :address, "14 Mill Street"))
    expect asked(cy, id) == ["14, Mill St", "14 Mill Street"]
  })
}

test "nobody is asked while the place is hidden, not even a keeper" {
  play(() => {
    (id, admin) = (rye_bakery().1, signed_in("admin"))
    cy = reporter("cy", id, "14 Mill St")
    _ = admin.send(Server.reports.add(id, :address, "14 Mill Street"))
    admin.send(Server.keeping.set_hidden(id, true))
    expect asked(admin, id) == [] and cy.send(Server.checks.count()) == 0
    expect not is_sent(cy, id, "14 Mill")

    admin.send(Server.keeping.set_hidden(id, false))
    expect asked(admin, id) == ["14 Mill St"] and asked(cy, id) == ["14 Mill Street"]
  })
}

test "a question is still put about a place that has closed for good" {
  play(() => {
    id = rye_bakery().1
    (bo, cy) = (reporter("bo", id, "14 Mill Street"), reporter("cy", id, "14 Mill St"))
    for member in [bo, copy cy] {
      _ = member.send(Server.reports.add(id, :status, "Closed for good"))
    }

    expect asked(cy, id) == ["14 Mill Street"] and cy.send(Server.checks.count()) == 1
  })
}

// ## Use this wording

const no_longer_asked = "no longer being asked"

// Her one question about that detail.
pub fn question_of(member: TestClient, id: Str, field: Field = :address) -> Question {
  [only] = questions_of(member, id, field) else panic("she should have just one question")
  copy only
}

// Strikes a report on the address, or restores it.
pub fn toggle_strike(keeper: TestClient, place_id: Str, position: Int) {
  preview = keeper.send(Server.keeping.preview(ReportId { place_id, field: :address, position }))
  if preview.is_struck {
    keeper.send(Server.keeping.restore(Seen.of(preview)))
  } else {
    keeper.send(Server.keeping.strike(Seen.of(preview), "A mistake"))
  }
}

fn own_address(member: TestClient, id: Str) -> Text? {
  copy member.send(Server.reports.my_waiting(id)).get(:address)
}

fn report_count(member: TestClient, id: Str) -> Int {
  found = member.send(Server.history.list(id, :address))
  found.entries.size + found.sealed_count
}

test "using the other's wording changes the value, and the history says so" with test_tabs {
  play(() => {
    (ann, id) = rye_bakery()
    (bo, cy) = (reporter("bo", id, "14 Mill Street"), reporter("cy", id, "14 Mill St"))
    di = reporter("di", id, "15 Mill St")
    cy.send(Server.questions.take_up(question_of(cy, id)))
    expect shown(id, :address) == "14 Mill Street, twice_checked"
    for member in [bo, cy, di] { expect asked(member, id) == [] }
    tab = ann.open_tab("/places/{id}/address")
    expect tab.is_visible("2 other reports are sealed.")
    expect story(tab)
      == [
        "cy took up another's wording, so this was accepted / 14 Mill Street",
        "bo was the first to find / 14 Mill Street",
        "ann added the place with / 1 Elm St",
      ].join(" / ")
  })
}

test "if each uses the other's wording at once, just one report is saved" {
  play(() => {
    (ann, id) = rye_bakery()
    members = [reporter("bo", id, "14 Mill Street"), reporter("cy", id, "14 Mill St")]
    questions = members.map(member => question_of(member, id))
    simulate(only: [], () => {
      replies =
        tasks.map_index(2, i => members[i].post_call(Server.questions.take_up(questions[i])))
      winner = replies.find_where(it => it.status() == 200) else panic("both were refused")
      expect replies[1 - winner].contains(no_longer_asked)
      expect shown(id, :address) == "{questions[winner].other.value}, twice_checked"
      expect report_count(ann, id) == 4
    })
  })
}

test "a strike ends a question, and can undo the change that it led to" with test_tabs {
  play(() => {
    ((ann, id), kay) = (rye_bakery(), signed_in("admin"))
    (_, cy) = (reporter("bo", id, "14 Mill Street"), reporter("cy", id, "14 Mill St"))
    question = question_of(cy, id)
    toggle_strike(kay, id, 1)
    expect cy.post_call(Server.questions.take_up(question)).contains(no_longer_asked)
    expect own_address(cy, id) == "14 Mill St" and report_count(cy, id) == 3

    toggle_strike(kay, id, 1)
    cy.send(Server.questions.take_up(question_of(cy, id)))
    toggle_strike(kay, id, 1)
    expect shown(id, :address) == "1 Elm St, in_doubt" and own_address(cy, id) == "14 Mill Street"
    expect story(cy.open_tab("/places/{id}/address"))
      .starts_with("cy took up another's wording / 14 Mill Street")
    expect not story(ann.open_tab("/places/{id}/address")).contains("took up")

    di = reporter("di", id, "14 Mill St")
    expect shown(id, :address) == "1 Elm St, in_doubt"
    expect asked(di, id) == ["14 Mill Street"] and asked(cy, id) == ["14 Mill St"]
  })
}

test "using a wording is refused at the daily limit, at a hidden place, and once it's taken back" {
  play(() => {
    (id, kay) = (rye_bakery().1, signed_in("admin"))
    (bo, cy) = (reporter("bo", id, "14 Mill Street"), joined("cy"))
    for number in 6..=14 {
      _ = cy.send(Server.reports.add(id, :address, "{number} Mill Rd"))
    }

    _ = cy.send(Server.reports.add(id, :address, "14 Mill St"))
    using = Server.questions.take_up(question_of(cy, id))
    expect cy.post_call(using).contains("Try tomorrow")

    kay.send(Server.keeping.set_hidden(id, true))
    expect cy.send(using) fails e and e.kind is :not_found
    kay.send(Server.keeping.set_hidden(id, false))
    expect asked(cy, id) == ["14 Mill Street"] and asked(bo, id) == ["14 Mill St"]
    expect report_count(cy, id) == 12

    _ = bo.send(Server.reports.add(id, :address, "9 Oak Rd"))
    expect asked(cy, id) == [] and asked(bo, id) == []
    expect not is_sent(cy, id, "14 Mill Street") and not is_sent(cy, id, "9 Oak")
    expect cy.post_call(using).contains(no_longer_asked)
    expect shown(id, :address) == "1 Elm St, in_doubt"
  })
}

test "a question that's made up, or is someone else's, gets the same refusal as any other" {
  play(() => {
    id = rye_bakery().1
    (_, cy) = (reporter("bo", id, "14 Mill Street"), reporter("cy", id, "14 Mill St"))
    (di, real) = (reporter("di", id, "15 Mill St"), question_of(cy, id))
    dis = state.Correction { position: 3, value: "15 Mill St" }
    for (member, question) in [
      (copy di, copy real),
      (copy di, Question { ..real, own: dis }),
      (copy cy, Question { ..real, other: dis }),
      (copy cy, Question { ..real, other: real.own }),
      (
        copy cy,
        Question { ..real, other: state.Correction { position: 1, value: "14 mill street" } },
      ),
      (copy cy, Question { ..real, other: state.Correction { ..real.other, position: 99 } }),
    ] {
      expect member.post_call(Server.questions.take_up(question)).contains(no_longer_asked)
      expect member.post_call(Server.questions.deny(question)).contains(no_longer_asked)
    }

    expect report_count(cy, id) == 4
  })
}

// ## Not the same

test "saying no ends her question for good, and changes nothing else" {
  play(() => {
    ((ann, id), kay) = (rye_bakery(), signed_in("admin"))
    (bo, cy) = (reporter("bo", id, "14 Mill Street"), reporter("cy", id, "14 Mill St"))
    (listing, question) = (ann.send(Server.places.one(id)), question_of(bo, id))
    bo.send(Server.questions.deny(question))
    expect ann.send(Server.places.one(id)) == listing and report_count(ann, id) == 3
    expect bo.post_call(Server.questions.take_up(question)).contains(no_longer_asked)

    for _ in 0..2 { toggle_strike(kay, id, 2) }
    kill()
    start([])
    expect asked(bo, id) == [] and not is_sent(bo, id, "14 Mill St\"")
    expect own_address(bo, id) == "14 Mill Street" and bo.send(Server.checks.count()) == 5
    expect asked(cy, id) == ["14 Mill Street"]
  })
}

test "a no doesn't carry over to a later report by either of them, or to a third neighbor's" {
  play(() => {
    id = rye_bakery().1
    (bo, cy) = (reporter("bo", id, "14 Mill Street"), reporter("cy", id, "14 Mill St"))
    _ = reporter("di", id, "14, Mill St")
    bo.send(Server.questions.deny(questions_of(bo, id)[0]))
    expect asked(bo, id) == ["14, Mill St"]

    (again, value) = if each(false, true) {
      (copy bo, "14 Mill Street")
    } else {
      (cy, "14 Mill St")
    }

    _ = again.send(Server.reports.add(id, :address, value))
    expect asked(bo, id).sorted() == ["14 Mill St", "14, Mill St"]
  })
}

// ## Pairing

test "two that are near the listed number are only asked while a keeper has them paired" {
  play(() => {
    ((ann, id), kay) = (rye_bakery(), signed_in("admin"))
    (bo, cy) = (reporter("bo", id, "646 555 0100", :phone), reporter("cy", id, "555 0100", :phone))
    listing = ann.send(Server.places.one(id))
    expect ann.send(Server.keeping.set_paired(id, :phone, 1, 2, true)) fails e
      and e.kind is :forbidden
    expect asked(bo, id, :phone) == [] and asked(cy, id, :phone) == []

    kay.send(Server.keeping.set_paired(id, :phone, 2, 1, true))
    kill()
    start([])
    expect asked(bo, id, :phone) == ["555 0100"] and asked(cy, id, :phone) == ["646 555 0100"]
    expect ann.send(Server.places.one(id)) == listing

    kay.send(Server.keeping.set_paired(id, :phone, 1, 2, false))
    expect asked(bo, id, :phone) == [] and asked(cy, id, :phone) == []

    _ = kay.send(Server.reports.add(id, :phone, "555 0177"))
    expect kay.post_call(Server.keeping.set_paired(id, :phone, 1, 3, true)).contains("your own")
    expect asked(bo, id, :phone) == [] and shown(id) == "212 555 0100, in_doubt"
  })
}

test "a pairing needs two waiting corrections, outlasts a strike, and passes to no later report" {
  play(() => {
    (id, kay) = (rye_bakery().1, signed_in("admin"))
    (bo, cy) = (reporter("bo", id, "14 Broadway"), reporter("cy", id, "14 Brdway"))
    for (one, other) in [(0, 1), (1, 1), (1, 3), (-1, 2)] {
      expect kay.post_call(Server.keeping.set_paired(id, :address, one, other, true))
        .contains("both still waiting")
    }

    kay.send(Server.keeping.set_paired(id, :address, 1, 2, true))
    toggle_strike(kay, id, 1)
    expect asked(bo, id) == [] and asked(cy, id) == []
    toggle_strike(kay, id, 1)
    expect asked(cy, id) == ["14 Broadway"]

    _ = bo.send(Server.reports.add(id, :address, "14 Broadway"))
    expect asked(bo, id) == [] and asked(cy, id) == []
  })
}

test "a pairing doesn't pass along, so each is asked only about what's paired with her own" {
  play(() => {
    (id, kay) = (rye_bakery().1, signed_in("admin"))
    (bo, cy) = (reporter("bo", id, "14 Broadway"), reporter("cy", id, "14 Brdway"))
    _ = reporter("di", id, "14 Brdway.")
    kay.send(Server.keeping.set_paired(id, :address, 1, 2, true))
    expect asked(bo, id) == ["14 Brdway"] and asked(cy, id) == ["14 Broadway", "14 Brdway."]
  })
}

// ## Through the page

fn send_address(tab: BrowserTab, address: Str) {
  tab.click("Correct it: address of Rye Bakery")
  tab.type("Address", address)
  tab.click("Send report")
  wait(2s)
}

fn wordings(tab: BrowserTab, within: Str = "li") -> List<Text> {
  tab.texts(css("{within} .question .quoted p"))
}

test "she's asked on sending her report, and he on the page that he has open" with test_tabs {
  play(() => {
    id = rye_bakery().1
    (bo, cy) = (joined("bo").open_tab("/places/{id}"), joined("cy").open_tab("/places/{id}"))
    send_address(bo, "14 Mill Street")
    expect bo.count(css("dialog")) == 0 and wordings(bo) == []

    send_address(cy, "14 Mill St")
    expect wordings(cy, within: "dialog") == ["14 Mill St", "14 Mill Street"]
    expect cy.is_focused(css("dialog h2"))
    expect wordings(bo) == ["14 Mill Street", "14 Mill St"]

    cy.click("Use this wording: 14 Mill Street")
    wait(2s)
    expect shown(id, :address) == "14 Mill Street, twice_checked"
    expect cy.count(css("dialog")) == 0 and wordings(cy) == [] and wordings(bo) == []
  })
}

test "the dialog stays until each question is answered, or she puts them off" with test_tabs {
  play(() => {
    id = rye_bakery().1
    _ = (reporter("bo", id, "14 Mill Street"), reporter("di", id, "14, Mill St"))
    tab = joined("cy").open_tab("/checks")
    send_address(tab, "14 Mill St")
    tab.click("Not the same: 14 Mill Street")
    expect wordings(tab, within: "dialog") == ["14 Mill St", "14, Mill St"]

    (button, left) = each(("Decide later", 1), ("Not the same: 14, Mill St", 0))
    tab.click(button)
    expect tab.count(css("dialog")) == 0 and tab.count(css(".question")) == left
  })
}

test "she's told why if a strike overtakes her answer, in the dialog or out of it" with test_tabs {
  play(() => {
    (id, kay) = (rye_bakery().1, signed_in("admin"))
    (_, cy) = (reporter("bo", id, "14 Mill Street"), joined("cy"))
    tab = cy.open_tab("/places/{id}")
    send_address(tab, "14 Mill St")
    if each(false, true) { tab.click("Decide later") }
    tab.set_network(:late_request(2s))
    tab.click("Use this wording: 14 Mill Street")
    toggle_strike(kay, id, 1)
    wait(5s)
    expect tab.has_text(css("body"), no_longer_asked) and tab.count(css(".question")) == 0
    expect own_address(cy, id) == "14 Mill St"
  })
}

test "a wording is taken up once, whatever the network does" with test_tabs {
  play(() => {
    id = rye_bakery().1
    (_, cy) = (reporter("bo", id, "14 Mill Street"), reporter("cy", id, "14 Mill St"))
    tab = cy.open_tab("/checks")
    tab.set_network(each(:lost_request(1), :lost_reply(1), :repeat(5s)))
    tab.click("Use this wording: 14 Mill Street")
    wait(45s)
    expect report_count(cy, id) == 4 and not tab.has_text(css("body"), no_longer_asked)
  })
}

test "the form says who else may see a correction" with test_tabs {
  play(() => {
    (ann, id) = rye_bakery()
    tab = ann.open_tab("/places/{id}")
    tab.click("Correct it: address of Rye Bakery")
    expect tab.has_text(css("dialog"), "close to it, or is paired with it by a keeper")
  })
}

test "the longest wordings fit on a phone, in the question and on the desk" with test_tabs {
  play(() => {
    (id, long) = (rye_bakery().1, "w".repeat(119))
    _ = reporter("bo@{"a".repeat(60)}.example", id, "{long}.")
    (tab, desk) = (joined("cy").open_tab("/checks"), signed_in("admin").open_tab("/desk"))
    for phone in [copy tab, copy desk] { phone.resize(360, 740) }
    send_address(tab, long)
    expect fits_phone(tab, "dialog .question *")
    tab.click("Decide later")
    expect fits_phone(tab, ".question *")
    expect tab.bounding_boxes(css(".question button")).all(box => box.height >= 44.0)
    desk.reload()
    expect fits_phone(desk, ".group *")
  })
}

pub fn fits_phone(tab: BrowserTab, selector: Str) -> Bool {
  boxes = tab.bounding_boxes(css(selector))
  not boxes.is_empty() and boxes.all(box => box.x >= 0.0 and box.x + box.width <= 360.0)
}
