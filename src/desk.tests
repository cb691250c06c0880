import test_tabs { BrowserTab, css }
import server/scenarios { kill, start, wait }
import ./account { joined, signed_in }
import ./main { play }
import ./people { invited }
import ./places { NewPlace, add_bakery, shown }
import ./questions { asked, question_of, reporter, rye_bakery }
import ./reports { report_phone }
import ./checks
import ./keeping

test "a keeper finds a report at her desk, and striking it ends the doubt"
    with scenarios, test_tabs {
  play(() => {
    id = add_bakery(joined("ann"))
    wait(1h)
    _ = report_phone(joined("bo"), id, "555 0199")
    wait(5m)
    tab = invited("kim", :keeper).0.open_tab("/")
    tab.click("Keeper's desk")
    rows = tab.texts(css("tbody tr"))
    expect rows.size == 6
    expect rows[0]
      == "Rye Bakery Phone 555 0199 Listed: 555 0100 bo bo@example.com 5 minutes ago Waiting Strike"

    tab.type(css("[type=search]"), "0199")
    wait(1s)
    expect tab.count(css("tbody tr")) == 1
    tab.click("Strike bo's 555 0199")
    tab.type("Reason, which its author can read", "That's the fax.")
    tab.click("Strike it")
    expect shown(id) == "555 0100, unconfirmed" and tab.texts(css("td .badge")) == ["Struck"]
  })
}

test "a member isn't offered the desk, and is refused it" with scenarios, test_tabs {
  play(() => {
    ann = joined("ann")
    expect not ann.open_tab("/").is_visible("Keeper's desk")
    expect ann.send(Server.desk.reports()) fails e and e.kind is :forbidden
    expect ann.send(Server.desk.waiting_groups()) fails e and e.kind is :forbidden
  })
}

test "an old report stays on the desk only while it's waiting" {
  fates: List<Fate> = [:backing, :waiting, :struck, :backing, :waiting]
  rows = List.filled_by(fates.size, position => ReportRow {
    place_id: "1",
    field: :phone,
    position,
    place: "Rye Bakery",
    value: "555 0100",
    accepted: none,
    author: "ann",
    email: "ann@example.com",
    at: Moment.epoch() + 1h * position,
    fate: fates[position],
  })

  expect recent_or_waiting(rows, 2).map(row => row.position) == [4, 3, 1]
}

// ## Corrections that are waiting together

fn ties(tab: BrowserTab) -> List<Text> { tab.texts(css(".group .ties")) }

fn pair_on(tab: BrowserTab, one: Str, other: Str) {
  for correction in [one, other] { tab.click("Tick {correction}") }
  tab.click("Pair these two")
}

test "a keeper pairs two, and sees a no that outlasts a restart and a new pairing"
    with scenarios, test_tabs {
  play(() => {
    id = rye_bakery().1
    (bo, cy) =
      (reporter("bo", id, "Rye Bakehouse", :title), reporter("cy", id, "Rye Bakehuose", :title))
    expect asked(bo, id, :title) == [] and asked(cy, id, :title) == []

    tab = invited("kay", :keeper).0.open_tab("/desk")
    expect tab.texts(css(".group h3, .group header p, .group .wording"))
      == ["Rye Bakery: Name", "Listed: Rye Bakery", "#1 Rye Bakehouse", "#2 Rye Bakehuose"]
    expect tab.is_disabled("Tick two to pair them")
    pair_on(tab, "bo's Rye Bakehouse", "cy's Rye Bakehuose")
    expect ties(tab) == ["Paired with #2", "Paired with #1"]

    cys_list = cy.send(Server.checks.list())
    bo.send(Server.questions.deny(question_of(bo, id, :title)))
    expect cy.send(Server.checks.list()) == cys_list
    kill()
    start([])
    tab.reload()
    expect ties(tab) == ["Paired with #2 bo said no to #2", "Paired with #1"]
    expect asked(bo, id, :title) == []

    tab.click("Unpair #1 and #2")
    expect ties(tab)[0] == "bo said no to #2" and asked(cy, id, :title) == []
    pair_on(tab, "bo's Rye Bakehouse", "cy's Rye Bakehuose")
    expect asked(bo, id, :title) == []
    cy.send(Server.questions.take_up(question_of(cy, id, :title)))
    expect shown(id, :title) == "Rye Bakehouse, twice_checked"
    wait(5s)
    expect tab.count(css(".group")) == 0
  })
}

test "the desk says which are close, and a keeper can't pair or unpair her own"
    with scenarios, test_tabs {
  play(() => {
    (id, admin, (kay, _)) = (rye_bakery().1, signed_in("admin"), invited("kay", :keeper))
    _ = (reporter("bo", id, "555 0199", :phone), reporter("cy", id, "555 0100", :phone))
    _ = (reporter("di", id, "646 555 0100", :phone), report_phone(kay, id, "212 555 0199"))
    admin.send(Server.keeping.set_paired(id, :phone, 2, 4, true))

    tab = kay.open_tab("/desk")
    expect ties(tab).filter(it => it != "")
      == ["Close to #4", "Paired with #4", "Close to #1 Paired with #2"]
    expect tab.texts(css(".about .email"))[..2] == ["bo@example.com", "cy@example.com"]
    expect tab.is_disabled("Tick kay's 212 555 0199") and not tab.is_visible("Unpair #2 and #4")
    expect kay.post_call(Server.keeping.set_paired(id, :phone, 2, 4, false)).contains("your own")
  })
}

test "details come in order of their oldest waiting correction, five to a page"
    with scenarios, test_tabs {
  play(() => {
    (ann, bo, admin) = (joined("ann"), joined("bo"), signed_in("admin"))
    ids = List.filled_by(8, i => ann.send(Server.places.add(NewPlace {
      title: "Shop {i}",
      kind: "Shops",
    })))

    for number in [3, 0, 7, 6, 1, 5, 4, 2] {
      wait(1m)
      _ = report_phone(ann, ids[number], "555 0177")
    }

    for id in ids[..7] { _ = report_phone(bo, id, "555 0199") }
    _ = report_phone(ann, ids[0], "555 0178")
    admin.send(Server.keeping.set_hidden(ids[1], true))
    tab = admin.open_tab("/desk")
    expect tab.texts(css(".group h3")) == [3, 6, 5, 4, 2].map(it => "Shop {it}: Phone")
    tab.click(css("[aria-label='Pages of details'] button", text: "2"))
    expect tab.texts(css(".group h3")) == ["Shop 0: Phone"]

    admin.send(Server.keeping.set_hidden(ids[0], true))
    wait(5s)
    expect tab.count(css(".group")) == 5
  })
}
