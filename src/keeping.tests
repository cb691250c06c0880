import test_tabs { BrowserTab, css }
import server/scenarios { TestClient, anonymous, wait }
import ./account { joined, signed_in }
import ./history { story }
import ./main { play }
import ./people { invited }
import ./places { add_bakery, shown }
import ./reports { report_phone, tap_beside_dialog }
import ./checks

with scenarios, test_tabs

fn finish_strike(tab: BrowserTab) {
  tab.type("Reason, which its author can read", "That's the fax.")
  tab.click("Strike it")
}

test "a strike undoes the change that a report made, and restoring it redoes that" {
  play(() => {
    (ann, bo, (kim, _)) = (joined("ann"), joined("bo"), invited("kim", :keeper))
    id = add_bakery(ann)
    for member in [copy ann, copy bo] { _ = report_phone(member, id, "555 0199") }
    tab = kim.open_tab("/places/{id}/phone")
    tab.click("Strike bo's 555 0199")
    expect tab.is_visible("The phone number will change to “555 0100”.")
    tab.click("Strike it")
    expect tab.is_visible("Give a reason, in up to 200 characters.")
    finish_strike(tab)
    expect shown(id) == "555 0100, in_doubt" and tab.count(css("dialog")) == 0

    expect story(bo.open_tab("/places/{id}/phone"))
      .starts_with("bo reported / 555 0199 / kim struck this: That's the fax.")
    anns = ann.open_tab("/places/{id}/phone")
    expect story(anns) == "ann reported / 555 0199 / ann added the place with / 555 0100"
    expect anns.is_visible("1 other report is sealed.")

    tab.click("Restore bo's 555 0199")
    expect tab.is_visible("The phone number will change to “555 0199”.")
    tab.click("Restore it")
    expect shown(id) == "555 0199, twice_checked"
  })
}

test "a keeper can't put in her own value by striking the opening one" {
  play(() => {
    (id, (kim, _)) = (add_bakery(joined("ann")), invited("kim", :keeper))
    _ = report_phone(kim, id, "555 0199")
    tab = kim.open_tab("/places/{id}/phone")
    tab.click("Strike ann's 555 0100")
    expect tab.is_visible("The phone number will be blank until two neighbors agree.")
    finish_strike(tab)
    expect shown(id) == "blank"
  })
}

test "a strike is refused once if a new report has changed what it would do" {
  play(() => {
    (ann, bo, (kim, _)) = (joined("ann"), joined("bo"), invited("kim", :keeper))
    id = add_bakery(ann)
    _ = report_phone(bo, id, "555 0199")
    tab = kim.open_tab("/places/{id}/phone")
    tab.click("Strike bo's 555 0199")
    expect tab.is_visible("The phone number in the directory won't change.")

    tab.set_network(:late_request(2s))
    finish_strike(tab)
    _ = report_phone(ann, id, "555 0199")
    tab.set_network(:ok)
    wait(5s)
    expect shown(id) == "555 0199, twice_checked"
    expect tab.is_visible("The phone number will change to “555 0100”.")
    tab.click("Strike it")
    expect shown(id) == "555 0100, in_doubt"
  })
}

test "a member has no Strike button, and the server refuses her too" {
  play(() => {
    (ann, (kim, _)) = (joined("ann"), invited("kim", :keeper))
    report = ReportId { place_id: add_bakery(ann), field: :phone, position: 0 }
    expect ann.open_tab("/places/{report.place_id}/phone").count(css("main button")) == 0

    seen = Seen.of(kim.send(Server.keeping.preview(report)))
    for caller in [ann, anonymous()] {
      expect caller.send(Server.keeping.preview(report)) fails e
        and e.kind is :forbidden | :signed_out
      expect caller.send(Server.keeping.strike(seen, "No")) fails e
        and e.kind is :forbidden | :signed_out
      expect caller.send(Server.keeping.restore(seen)) fails e
        and e.kind is :forbidden | :signed_out
    }

    missing = ReportId { ..report, position: each(-1, 1) }
    expect kim.send(Server.keeping.preview(missing)) fails e and e.kind is :not_found
  })
}

test "only a keeper hides a place, which is then gone for everyone else until she lists it again" {
  play(() => {
    (ann, bo, (kim, _)) = (joined("ann"), joined("bo"), invited("kim", :keeper))
    id = add_bakery(ann)
    expect not ann.open_tab("/places/{id}").is_visible("Hide this place")
    expect ann.send(Server.keeping.set_hidden(id, true)) fails e and e.kind is :forbidden

    tab = kim.open_tab("/places/{id}")
    tab.click("Hide this place")
    tab.click("Hide it")
    expect anonymous().send(Server.places.list()).is_empty()
    expect bo.send(Server.checks.list()).is_empty() and bo.send(Server.checks.count()) == 0
    expect shown(id) fails e and e.kind is :not_found
    expect ann.send(Server.history.list(id, :phone)) fails e and e.kind is :not_found
    expect report_phone(ann, id, "555 0199") fails e and e.kind is :not_found
    expect tab.count(css(".detail button")) == 0
    expect report_phone(kim, id, "555 0199") fails e and e.message.contains("is hidden")

    tab.click("Keeper's desk")
    tab.click("Rye Bakery")
    tab.click("List it again")
    expect shown(id) == "555 0100, unconfirmed"
  })
}

test "a second keeper can't strike a report again, or restore it from a screen that's behind" {
  play(() => {
    (ann, (kim, _), (lee, _)) = (joined("ann"), invited("kim", :keeper), invited("lee", :keeper))
    id = add_bakery(ann)
    _ = report_phone(ann, id, "555 0199")
    previewing = Server.keeping.preview(ReportId { place_id: id, field: :phone, position: 1 })
    unstruck = Seen.of(kim.send(previewing))
    kim.send(Server.keeping.strike(unstruck, "A typo"))
    expect lee.send(Server.keeping.strike(unstruck, "No")) fails e and e.code == "changed_elsewhere"

    struck = Seen.of(lee.send(previewing))
    expect lee.send(Server.keeping.strike(struck, "No")) fails e
      and e.message == "That report is already struck."
    _ = report_phone(kim, id, "555 0199")
    expect lee.send(Server.keeping.restore(struck)) fails e and e.code == "changed_elsewhere"
  })
}

test "a report that isn't struck can't be restored, since its preview is of a strike" {
  play(() => {
    (id, (kim, _)) = (add_bakery(joined("ann")), invited("kim", :keeper))
    seen = kim.send(Server.keeping.preview(ReportId { place_id: id, field: :phone, position: 0 }))
    expect kim.send(Server.keeping.restore(Seen.of(seen))) fails e
      and e.message == "That report isn't struck."
  })
}

test "a tap beside the dialog doesn't throw away a strike's reason" {
  play(() => {
    tab = signed_in("admin").open_tab("/places/{add_bakery(joined("ann"))}/phone")
    tab.click("Strike ann's 555 0100")
    expect tab.is_focused("Reason, which its author can read")
    tab.type("Reason, which its author can read", "That's the fax.")
    tap_beside_dialog(tab)
    expect tab.count(css("dialog")) == 1 and tab.value(css("dialog input")) == "That's the fax."
  })
}

pub fn seen_by(keeper: TestClient, place_id: Str, position: Int) -> Seen<Preview> {
  Seen.of(keeper.send(Server.keeping.preview(ReportId { place_id, field: :phone, position })))
}

test "a strike doesn't bring back a correction that was taken back" {
  play(() => {
    (ann, bo, cy) = (joined("ann"), joined("bo"), joined("cy"))
    (id, keeper) = (add_bakery(ann), signed_in("admin"))
    _ = report_phone(ann, id, "555 0177")
    for member in [bo, cy] { _ = report_phone(member, id, "555 0199") }

    di = joined("di")
    expect report_phone(di, id, "555 0177") == :waiting
    expect report_phone(di, id, "555 0199") == :backed
    keeper.send(Server.keeping.strike(seen_by(keeper, id, 2), "He never called"))
    expect shown(id) == "555 0199, twice_checked"
  })
}

test "a restore doesn't bring one back either" {
  play(() => {
    (ann, bo, keeper) = (joined("ann"), joined("bo"), signed_in("admin"))
    id = add_bakery(ann)
    _ = report_phone(bo, id, "555 0199")
    keeper.send(Server.keeping.strike(seen_by(keeper, id, 1), "A typo"))

    expect report_phone(ann, id, "555 0199") == :waiting
    expect report_phone(ann, id, "555 0100") == :backed
    keeper.send(Server.keeping.restore(seen_by(keeper, id, 1)))
    expect shown(id) == "555 0100, in_doubt"
  })
}
