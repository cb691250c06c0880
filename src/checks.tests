import test_tabs { BrowserTab, css, open_tab }
import server/scenarios { TestClient, anonymous, kill, start, wait }
import ./account { joined, signed_in }
import ./main { play }
import ./places { NewPlace, add_bakery, bakery }
import ./questions { reporter, rye_bakery }
import ./reports { confirm_phone, correct_phone, report_phone }

with scenarios, test_tabs

fn rows(tab: BrowserTab) -> Text { tab.texts(css("article h2, .detail .label")).join(", ") }

fn totals(tab: BrowserTab) -> Text { tab.texts(css("[href='/checks'], [role=tab]")).join(", ") }

test "a member works through her list, which has the doubts first" {
  play(() => {
    ann = joined("ann")
    _ = ann.send(Server.places.add(NewPlace { title: "Arcade", kind: "Shops" }))
    id = add_bakery(ann)
    _ = report_phone(ann, id, "555 0199")
    _ = ann.send(Server.reports.add(id, :website, "rye.example"))
    expect totals(ann.open_tab("/checks")) == "To check, Second checks 0, Getting old 0, Yours 2"

    tab = joined("bo").open_tab("/checks")
    expect rows(tab)
      == "Rye Bakery, Phone, Name, Kind, Address, Website, Status, Arcade, Name, Kind, Status"
    expect totals(tab) == "To check 9, Second checks 9, Getting old 0, Yours 0"

    tab.click("Still right: address of Rye Bakery")
    wait(1s)
    correct_phone(tab, "555 0177")
    expect totals(tab) == "To check 7, Second checks 7, Getting old 0, Yours 1"
    tab.click("Yours 1")
    expect rows(tab) == "Rye Bakery, Phone" and tab.texts(css(".mine b")) == ["555 0177"]
  })
}

test "a question comes before a doubt, among the cards and in its own, and is counted" {
  play(() => {
    (ann, id) = rye_bakery()
    arcade = ann.send(Server.places.add(NewPlace { title: "Arcade", kind: "Shops" }))
    _ = ann.send(Server.reports.add(arcade, :status, "Closed for now"))
    _ = report_phone(ann, id, "555 0199")
    tab = reporter("bo", id, "www.ryebread.com", :website).open_tab("/checks")
    expect rows(tab) == "Arcade, Status, Name, Kind, Rye Bakery, Phone, Name, Kind, Address, Status"
    expect totals(tab) == "To check 8, Second checks 8, Getting old 0, Yours 1"

    _ = reporter("cy", id, "ryebread.com", :website)
    wait(5s)
    expect rows(tab)
      == "Rye Bakery, Website, Phone, Name, Kind, Address, Status, Arcade, Status, Name, Kind"
    expect totals(tab) == "To check 9, Second checks 9, Getting old 0, Yours 1"

    tab.click("Not the same: ryebread.com")
    wait(1s)
    expect totals(tab) == "To check 8, Second checks 8, Getting old 0, Yours 1"
  })
}

test "a value is getting old 180 days after it was last backed up" {
  play(() => {
    ann = joined("ann")
    id = add_bakery(ann)
    wait(2h)
    confirm_phone(ann, id, "555 0100")
    kill()  // The months pass sooner with the server stopped.
    wait(24h * 180 - 1h)
    start([])

    tab = signed_in("ann").open_tab("/checks?topic=getting_old")
    expect rows(tab) == "Rye Bakery, Name, Kind, Address, Status"
    tab.click("Still right: address of Rye Bakery")
    expect rows(tab) == "Rye Bakery, Name, Kind, Status"
  })
}

test "nobody is asked about a place that has closed for good, unless that's in doubt" {
  play(() => {
    (ann, bo) = (joined("ann"), joined("bo"))
    id = add_bakery(ann)
    for member in [copy ann, copy bo] {
      _ = member.send(Server.reports.add(id, :status, "Closed for good"))
    }

    expect bo.open_tab("/checks").is_visible("Nothing needs a second check from you.")
    _ = ann.send(Server.reports.add(id, :status, "In business"))
    expect rows(bo.open_tab("/checks")) == "Rye Bakery, Status"
  })
}

test "a visitor has no list, and is asked to sign in" {
  play(() => {
    expect anonymous().send(Server.checks.list()) fails e and e.kind is :signed_out
    expect open_tab("/checks").is_visible("Sign in")
  })
}

// ## A long list

fn cards(tab: BrowserTab) -> List<Text> { tab.texts(css("article h2")) }

fn shop_names(count: Size) -> List<Text> {
  List.filled_by(count, i => "Shop {(i + 1).zero_pad(2)}")
}

// Each has just a name, a kind and its status. Returns their ids, in order of name.
fn add_shops(member: TestClient, count: Size) -> List<Text> {
  shop_names(count)
    .reversed()
    .map(title => member.send(Server.places.add(NewPlace { title, kind: "Shops" })))
    .reversed()
}

test "a newcomer brings in 20 places at a time, and keeps her place as she checks one" {
  set_time_limit(5m)
  play(() => {
    ann = joined("ann")
    _ = ann.send(Server.places.add(NewPlace {
      ..bakery,
      phone: none,
      website: "rye.com",
      entrance: "Step-free",
    }))

    _ = add_shops(ann, 44)
    (tab, everything) = (joined("bo").open_tab("/checks"), [Text("Rye Bakery")] + shop_names(44))
    expect totals(tab) == "To check 138, Second checks 138, Getting old 0, Yours 0"
    expect cards(tab) == everything[..20] and tab.is_visible("There are 25 more places.")
    tab.click("Show 20 more")
    expect cards(tab) == everything[..40] and tab.is_visible("There are 5 more places.")
    wait(1s)
    tab.click("Show 5 more")
    expect cards(tab) == everything and not tab.screen().contains("more")

    tab.hover("Still right: kind of Shop 29")
    tab.scroll_by("Still right: kind of Shop 29", 0.0, -300.0)  // The whole card is now in sight.
    before = tab.bounding_box("Shop 29")
    tab.click("Still right: kind of Shop 29")
    expect totals(tab) == "To check 137, Second checks 137, Getting old 0, Yours 0"
    expect cards(tab) == everything and tab.bounding_box("Shop 29") == before and before.y > 0.0
  })
}

test "every tab draws only the places that she has asked for, and counts them all" {
  set_time_limit(5m)
  play(() => {
    count = each(1, 20, 21, 40, 41)
    ids = add_shops(joined("ann"), count)
    kill()
    wait(24h * 181)
    start([])
    (ann, bo) = (signed_in("ann"), joined("bo"))
    for id in ids { _ = report_phone(ann, id, "555 0199") }

    (anns, bos) = (ann.open_tab("/checks"), bo.open_tab("/checks"))
    for (tab, label) in [
      (bos, "Second checks {4 * count}"),
      (copy anns, "Getting old {3 * count}"),
      (anns, "Yours {count}"),
    ] {
      tab.click(label)
      for shown in 20..count by 20 {
        expect cards(tab) == shop_names(shown)
          and tab.screen().contains(" {count - shown} more place")
        wait(1s)
        tab.click("Show {min(20, count - shown)} more")
      }

      expect cards(tab) == shop_names(count) and not tab.screen().contains("more")
    }
  })
}

test "a card stays where it is when she settles what put it first, or renames it" {
  play(() => {
    (ann, bo) = (joined("ann"), joined("bo"))
    ids = add_shops(ann, 25)
    _ = ann.send(Server.reports.add(ids[23], :title, "Zed's"))
    _ = report_phone(ann, ids[24], "555 0199")
    _ = report_phone(bo, ids[24], "212 555 0199")
    tab = bo.open_tab("/checks")
    expect cards(tab) == ["Shop 25", "Shop 24"] + shop_names(18)

    tab.click(each("Use this wording: 555 0199", "Not the same: 555 0199"))
    wait(1s)
    tab.click("Correct it: name of Shop 24")
    tab.type("Name", "Zed's")
    tab.click("Send report")
    expect cards(tab) == ["Shop 25", "Zed's"] + shop_names(18)

    tab.click("Getting old 0")
    tab.click("Second checks 74")
    expect cards(tab) == shop_names(20)
  })
}

test "her dialog and her place last through a question, others' reports, and Back" {
  set_time_limit(5m)
  play(() => {
    ann = joined("ann")
    ids = add_shops(ann, 45)
    for id in ids[..41] { _ = report_phone(ann, id, "555 0199") }
    tab = joined("bo").open_tab("/checks")
    tab.click("Show 20 more")
    expect tab.is_focused("Shop 21")
    wait(1s)
    tab.click("Fill it in: phone number of Shop 30")
    tab.type("Phone", "212 555 0199")
    tab.click("Send report")
    expect tab.is_visible("Your report is in") and cards(tab) == shop_names(40)
    tab.click("Decide later")

    wait(1s)
    tab.click("Fill it in: phone number of Shop 40")
    tab.type("Phone", "555 0177")
    _ = (report_phone(joined("cy"), ids[39], "555 0199"), add_bakery(ann))
    wait(5s)
    expect tab.value("Phone") == "555 0177"
    tab.click("Send report")
    expect cards(tab) == [Text("Rye Bakery")] + shop_names(40)
      and tab.is_visible("There are 5 more places.")

    wait(1s)
    tab.click("Shop 35")
    tab.click("Still right: kind of Shop 35")
    tab.back()
    expect cards(tab).size == 40 and cards(tab).has("Shop 35")
  })
}
