import test_tabs { css }
import server/scenarios { wait }
import ./account { joined }
import ./main { play }
import ./people { invited }
import ./places { add_bakery, shown }
import ./reports { report_phone }

test "a keeper finds a report at her desk, and striking it ends the doubt"
    with scenarios, test_tabs {
  play(() => {
    id = add_bakery(joined("ann"))
    wait(1h)
    _ = report_phone(joined("bo"), id, "555 0199")
    wait(5m)
    tab = invited("kim", :keeper).0.open_tab("/")
    tab.click("Keeper's desk")
    rows = tab.texts(css("tbody tr"))
    expect rows.size == 6
    expect rows[0]
      == "Rye Bakery Phone 555 0199 Listed: 555 0100 bo bo@example.com 5 minutes ago Waiting Strike"

    tab.type(css("[type=search]"), "0199")
    wait(1s)
    expect tab.count(css("tbody tr")) == 1
    tab.click("Strike bo's 555 0199")
    tab.type("Reason, which its author can read", "That's the fax.")
    tab.click("Strike it")
    expect shown(id) == "555 0100, unconfirmed" and tab.texts(css("td .badge")) == ["Struck"]
  })
}

test "a member isn't offered the desk, and is refused it" with scenarios, test_tabs {
  play(() => {
    ann = joined("ann")
    expect not ann.open_tab("/").is_visible("Keeper's desk")
    expect ann.send(Server.desk.reports()) fails e and e.kind is :forbidden
  })
}

test "an old report stays on the desk only while it's waiting" {
  fates: List<Fate> = [:backing, :waiting, :struck, :backing, :waiting]
  rows = List.filled_by(fates.size, position => ReportRow {
    place_id: "1",
    field: :phone,
    position,
    place: "Rye Bakery",
    value: "555 0100",
    accepted: none,
    author: "ann",
    email: "ann@example.com",
    at: Moment.epoch() + 1h * position,
    fate: fates[position],
  })

  expect recent_or_waiting(rows, 2).map(row => row.position) == [4, 3, 1]
}
