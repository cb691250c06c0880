import test_tabs { BrowserTab, css }
import server/scenarios { anonymous, wait }
import ./account { joined, signed_in }
import ./keeping { seen_by }
import ./main { play }
import ./people { invited }
import ./places { NewPlace, add_bakery, rye_again }
import ./questions { asked, question_of, reporter, rye_bakery }
import ./reports { correct_phone, report_phone }
import ./roles { Role }

with scenarios

pub fn story(tab: BrowserTab) -> Text { tab.texts(css(".entry p:not(.when)")).join(" / ") }

test "a member reads who gave each accepted value, but not another's correction" with test_tabs {
  play(() => {
    (ann, bo, cy) = (joined("ann"), joined("bo"), joined("cy"))
    id = add_bakery(ann)
    _ = report_phone(cy, id, "555 0177")
    for member in [copy bo, copy ann, copy cy] { _ = report_phone(member, id, "555 0199") }
    _ = report_phone(cy, id, "555 0100")  // Even an old value is sealed when it's offered again.

    tab = bo.open_tab("/places/{id}")
    tab.click("History of the phone number")
    expect story(tab)
      == [
        "cy backed up / 555 0199",
        "ann found the same, so this was accepted / 555 0199",
        "bo was the first to find / 555 0199",
        "ann added the place with / 555 0100",
      ].join(" / ")
    expect tab.texts(css(".when .badge")) == ["Superseded", "Backs it", "Backs it", "Superseded"]
    expect tab.is_visible("2 other reports are sealed.")

    for (reader, author) in [(cy, "cy"), (signed_in("admin"), "cy cy@example.com")] {
      expect story(reader.open_tab("/places/{id}/phone"))
        .starts_with("{author} reported / 555 0100")
    }

    expect anonymous().send(Server.history.list(id, :phone)) fails e and e.kind is :signed_out
  })
}

fn standings(tab: BrowserTab) -> List<Text> { tab.texts(css(".when")) }

const one_sealed = "1 other report is sealed."

test "a form's correction isn't listed for a member, so its time can't name its author"
    with test_tabs {
  play(() => {
    (id, bo, (kay, _)) = (rye_bakery().1, joined("bo"), invited("kay", :keeper))
    wait(10m)
    _ = bo.send(Server.places.add_details(id, NewPlace {
      ..rye_again,
      website: "www.ryebread.com",
    }))

    wait(1h)
    cy = reporter("cy", id, "ryebread.com", :website)
    expect asked(cy, id, :website) == ["www.ryebread.com"]
    tab = cy.open_tab("/places/{id}/website")
    expect story(tab) == "cy reported / ryebread.com / ann added the place with / rye.com"
    expect standings(tab) == ["Waiting Mar 1, 2027, 10:10 AM", "Backs it Mar 1, 2027, 9:00 AM"]
    expect tab.is_visible(one_sealed)

    keepers = kay.open_tab("/places/{id}/website")
    expect standings(keepers) == [
      "Waiting Mar 1, 2027, 10:10 AM",
      "Waiting Mar 1, 2027, 9:10 AM",
      "Backs it Mar 1, 2027, 9:00 AM",
    ]
    expect not keepers.screen().contains("sealed")

    cy.send(Server.questions.take_up(question_of(cy, id, :website)))
    tab.reload()
    expect story(tab).contains("bo was the first to find / www.ryebread.com")
    expect standings(tab)[2] == "Backs it Mar 1, 2027, 9:10 AM"
    expect not tab.screen().contains("sealed")
  })
}

test "only its author sees that a sealed report has been superseded" with test_tabs {
  play(() => {
    id = rye_bakery().1
    (bo, cy) = (reporter("bo", id, "14 Mill Street"), reporter("cy", id, "14 Mill St"))
    _ = bo.send(Server.reports.add(id, :address, "1 Elm St"))
    (bos, cys) = (bo.open_tab("/places/{id}/address"), cy.open_tab("/places/{id}/address"))
    expect story(cys)
      == "bo backed up / 1 Elm St / cy reported / 14 Mill St / ann added the place with / 1 Elm St"
    expect cys.texts(css(".when .badge")) == ["Backs it", "Waiting", "Backs it"]
    expect story(bos)
      == "bo backed up / 1 Elm St / bo reported / 14 Mill Street / ann added the place with / 1 Elm St"
    expect bos.texts(css(".when .badge")) == ["Backs it", "Superseded", "Backs it"]
    expect bos.is_visible(one_sealed) and cys.is_visible(one_sealed)
  })
}

test "a history that has only sealed reports doesn't say that there are none" with test_tabs {
  play(() => {
    (ann, id) = rye_bakery()
    tab = ann.open_tab("/places/{id}/entrance")
    expect tab.is_visible("Nobody has reported on this yet.")
    _ = reporter("bo", id, "Step-free", :entrance)
    tab.reload()
    expect tab.is_visible(one_sealed) and not tab.is_visible("Nobody has reported on this yet.")
  })
}

test "a report is saved once, whatever the network does" with test_tabs {
  play(() => {
    ann = joined("ann")
    id = add_bakery(ann)
    tab = ann.open_tab("/places/{id}")
    tab.set_network(each(:lost_request(1), :lost_reply(1), :repeat(5s)))
    correct_phone(tab, "555 0199")
    wait(45s)
    expect ann.send(Server.history.list(id, :phone)).entries.size == 2
  })
}

test "a report is saved once, even if the server crashes or its disk fails" {
  play(() => {
    ann = joined("ann")
    id = add_bakery(ann)
    same_call = ann.with_header("idempotency-key", "one-report")
    _ = simulate(() => same_call.post_call(Server.reports.add(id, :phone, "555 0199")))
    expect report_phone(same_call, id, "555 0199") == :waiting
    expect ann.send(Server.history.list(id, :phone)).entries.size == 2
  })
}

test "the keyboard can find out what a report's badge means" with test_tabs {
  play(() => {
    ann = joined("ann")
    tab = ann.open_tab("/places/{add_bakery(ann)}/phone")
    tab.press_in(css(".value a"), "tab")
    wait(1s)
    expect tab.is_visible("It agrees with the accepted value.")
  })
}

test "every tooltip on every screen is on something that Tab stops at" with test_tabs {
  play(() => {
    id = add_bakery(joined("ann"))
    tab = signed_in("admin").open_tab("/")
    screens: List<Text> = [
      "/",
      "/add",
      "/checks",
      "/desk",
      "/people",
      "/account",
      "/places/{id}",
      "/places/{id}/phone",
    ]
    mouse_only = screens.filter(screen => {
      tab.visit(screen)
      tab.count(css("[data-tip]:not(a):not(button):not([tabindex='0'])")) > 0
    })

    expect mouse_only == []
  })
}

test "a keeper tells two members with one name apart, and a member can't" with test_tabs {
  play(() => {
    (ann, (kim, _)) = (joined("ann"), invited("kim", :keeper))
    id = add_bakery(ann)
    for address in ["sam@example.com", "sam@example.org"] {
      _ = report_phone(joined(address), id, "555 0100")
    }

    tab = kim.open_tab("/places/{id}/phone")
    expect tab.texts(css(".entry p:first-child")) == [
      "sam sam@example.org backed up",
      "sam sam@example.com backed up",
      "ann ann@example.com added the place with",
    ]

    tab.visit("/desk")
    expect tab.texts(css("tbody tr > :nth-child(4)"))[..3]
      == ["sam sam@example.org", "sam sam@example.com", "ann ann@example.com"]
    tab.type(css("[type=search]"), "sam@example.org")
    wait(1s)
    expect tab.texts(css("tbody tr > :nth-child(4)")) == ["sam sam@example.org"]

    expect ann.open_tab("/places/{id}/phone").texts(css(".entry p:first-child"))
      == ["sam backed up", "sam backed up", "ann added the place with"]
    expect not ann.post_call(Server.history.list(id, :phone)).contains("@")
  })
}

type Pick = Int where 0 <= it <= 2
type Picks = List<Pick> where it.size <= 6

test "on either screen, each report has its own author's address" (picks: Picks) with test_tabs {
  set_time_limit(5m)
  play(() => {
    (admin, roles) = (signed_in("admin"), Role.all)
    sams = roles.map(role => invited("sam@{role.name}.example", role))
    id = add_bakery(admin)
    var expected: List<Text> = ["admin@example.com"]  // newest first
    for i, pick in picks + [0, 1, 2] {
      wait(1m)
      _ = report_phone(sams[pick].0, id, "555 010{i / 2}")
      expected.insert(0, "sam@{roles[pick].name}.example")
    }

    admin.send(Server.people.set_disabled(sams[0].1, true))
    admin.send(Server.keeping.strike(seen_by(admin, id, 1), "A typo"))
    tab = sams[1].0.open_tab("/places/{id}/phone")
    expect tab.texts(css(".entry")).map(address_in) == expected
    tab.visit("/desk")
    expect tab.texts(css("tbody tr")).filter(it => it.contains("Phone")).map(address_in) == expected
  })
}

fn address_in(text: Text) -> Text { text.words().list().filter(word => word.has('@')).join(" ") }

test "a newcomer's report comes to a screen that's open, with her address" with test_tabs {
  play(() => {
    (admin, id) = (signed_in("admin"), add_bakery(joined("ann")))
    tabs = [admin.open_tab("/places/{id}/phone"), admin.open_tab("/desk")]
    _ = report_phone(joined("bo"), id, "555 0199")
    wait(5s)
    expect tabs.all(tab => tab.screen().contains("bo@example.com"))
  })
}

test "a long address fits on a keeper's phone" with test_tabs {
  play(() => {
    address = "sam@{"a".repeat(60)}.example"
    id = add_bakery(joined(address))
    tab = signed_in("admin").open_tab("/")
    tab.resize(360, 740)
    for screen in ["/places/{id}/phone", Text("/desk"), Text("/people")] {
      tab.visit(screen)
      boxes = tab.bounding_boxes(css(".email"))
      expect tab.screen().contains(address) and not boxes.is_empty()
      expect boxes.all(box => box.width > 0.0 and box.x >= 0.0 and box.x + box.width <= 360.0)
    }
  })
}
