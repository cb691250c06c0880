import test_tabs { BrowserTab, css, open_tab }
import server/scenarios { TestClient, anonymous, wait }
import ./account { join_by_form, joined, signed_in }
import ./history
import ./keeping
import ./main { play }
import ./questions { fits_phone, reporter, rye_bakery }
import ./reports { report_phone }
import ./values { apostrophes, chars_with }

with scenarios

pub const bakery = NewPlace {
  title: "Rye Bakery",
  kind: "Food and drink",
  address: "12 Elm Street",
  phone: "555 0100",
}

// Returns the place's id.
pub fn add_bakery(member: TestClient) -> Text { member.send(Server.places.add(bakery)) }

// What a visitor is told of one detail, as in "555 0100, in_doubt".
pub fn shown(id: Str, field: Field = :phone) -> Text {
  listing = anonymous().send(Server.places.one(id))
  accepted = listing.details.get(field) else return "blank"
  "{accepted.value}, {accepted.mark.name}"
}

test "a member adds a place, and its opening values show at once" {
  play(() => {
    id = add_bakery(joined("ann"))
    expect shown(id) == "555 0100, unconfirmed" and shown(id, :website) == "blank"
    expect shown(id, :status) == "In business, unconfirmed"
  })
}

test "a visitor can't add a place, and nobody can add one twice or with a bad value" {
  play(() => {
    expect add_bakery(anonymous()) fails e and e.kind is :signed_out
    ann = joined("ann")
    expect ann.send(Server.places.add(NewPlace { ..bakery, phone: "ask" })) fails e
      and e.field == "phone"
    _ = add_bakery(ann)
    expect ann.send(Server.places.add(NewPlace { ..bakery, title: "RYE  bakery" })) fails e
      and e.message.contains("already listed")
    _ = ann.send(Server.places.add(NewPlace { ..bakery, address: "3 Mill Lane" }))
    expect anonymous().send(Server.places.list()).size == 2
  })
}

test "a form's match is the one listed place that has its name and address" {
  play(() => {
    (bo, kay) = (joined("bo"), signed_in("admin"))
    (id, retyped) = (add_bakery(bo), NewPlace { ..bakery, title: "RYE  bakery", kind: "Shops" })
    expect match_for(bo, retyped) == id
    expect match_for(anonymous(), retyped) fails e and e.kind is :signed_out
    expect match_for(bo, NewPlace { ..bakery, title: "Rye Bakery." }) is none
    expect match_for(bo, NewPlace { ..bakery, address: "12 Elm St" }) is none

    stall = NewPlace { ..bakery, address: none }
    expect match_for(bo, stall) is none
    stall_id = bo.send(Server.places.add(stall))
    expect match_for(bo, stall) == stall_id

    kay.send(Server.keeping.set_hidden(id, true))
    expect match_for(bo, retyped) is none and match_for(kay, retyped) is none
    twin = add_bakery(kay)
    expect match_for(bo, retyped) == twin
    kay.send(Server.keeping.set_hidden(id, false))
    expect match_for(bo, retyped) is none
  })
}

fn match_for(member: TestClient, place: NewPlace) -> Text? {
  member.send(Server.places.only_match(place))?.id
}

// ## Adding details to a listed place

// It has the name and the address of the place that `rye_bakery` adds.
pub const rye_again = NewPlace { title: "rye bakery", kind: "Food and drink", address: "1 elm st" }

const no_longer_match = "no longer the one listed with that name and address. Nothing was saved."

// How many reports each detail has, in the order of `Field.all`.
pub fn report_counts(id: Str) -> List<Int> {
  keeper = signed_in("admin")
  Field.all.map(field => keeper.send(Server.history.list(id, field)).entries.size)
}

const as_ann_added_it: List<Int> = [1, 1, 1, 1, 0, 1, 0, 1]

test "each detail that she filled in is a report, and one that the place lacks waits" {
  play(() => {
    (ann, id) = rye_bakery()
    other = add_bakery(ann)
    _ = reporter("cy", id, "Step-free", :entrance)
    (bo, hours) = (joined("bo"), "Mon 09:00–17:00")
    form = NewPlace {
      ..rye_again,
      kind: "Shops",
      hours,
      website: "No website",
      entrance: "Step-free",
    }

    outcomes = bo.send(Server.places.add_details(id, form))
    expect outcomes.map((field, it) => "{field.name} {it.name}").join(", ")
      == "title backed, kind waiting, address backed, hours waiting, website waiting, entrance changed"
    expect Field.all.map(field => shown(id, field)) == [
      "Rye Bakery, twice_checked", "Food and drink, in_doubt", "1 Elm St, twice_checked",
      "212 555 0100, unconfirmed", "blank", "rye.com, in_doubt", "Step-free, twice_checked",
      "In business, unconfirmed",
    ]
    expect bo.send(Server.reports.my_waiting(id)).get(:hours) == hours
    expect report_counts(id) == [2, 2, 2, 1, 1, 2, 2, 1]
    expect report_counts(other) == [1, 1, 1, 1, 0, 0, 0, 1]
    expect anonymous().send(Server.places.list()).size == 2
  })
}

test "nobody changes a value or fills a blank alone by sending her form twice" {
  play(() => {
    (id, admin) = (rye_bakery().1, signed_in("admin"))
    form = NewPlace { ..rye_again, phone: "212 555 0199", entrance: "Step-free" }
    for _ in 0..2 { _ = admin.send(Server.places.add_details(id, form)) }
    expect shown(id) == "212 555 0100, in_doubt" and shown(id, :entrance) == "blank"
  })
}

test "her details are refused whole for a bad value, for a visitor, or for any other place" {
  play(() => {
    ((ann, id), bo) = (rye_bakery(), joined("bo"))
    other = add_bakery(ann)
    expect bo.send(Server.places.add_details(id, NewPlace { ..rye_again, entrance: "Up" })) fails e
      and e.field == "entrance"
      and e.message == "Pick one of the choices."
    expect anonymous().send(Server.places.add_details(id, rye_again)) fails e
      and e.kind is :signed_out
    for shown_id in [copy other, "nowhere"] {
      expect bo.post_call(Server.places.add_details(shown_id, rye_again)).contains(no_longer_match)
    }

    expect report_counts(id) == as_ann_added_it and report_counts(other).sum() == 5
  })
}

test "her details are refused once a twin has taken the place's turn, or is listed beside it" {
  play(() => {
    (id, kay) = (rye_bakery().1, signed_in("admin"))
    kay.send(Server.keeping.set_hidden(id, true))
    twin = kay.send(Server.places.add(rye_again))
    if each(false, true) { kay.send(Server.keeping.set_hidden(id, false)) }
    for member in [joined("bo"), kay] {
      expect member.post_call(Server.places.add_details(id, rye_again)).contains(no_longer_match)
    }

    expect report_counts(id) == as_ann_added_it and report_counts(twin).sum() == 4
  })
}

// Otherwise a form that's bound to be refused would be a free guess at a sealed number.
test "a refusal is the same whether or not one of her details would have changed a value" {
  play(() => {
    (id, bo) = (rye_bakery().1, joined("bo"))
    _ = reporter("cy", id, "212 555 0199", :phone)
    for _ in 0..10 { _ = bo.send(Server.reports.add(id, :website, "rye.com")) }
    phone = each("212 555 0199", "212 555 0177")
    form = NewPlace { ..rye_again, phone, website: "rye.com" }
    expect bo.send(Server.places.add_details(id, form)) fails e
      and e.field == "website"
      and e.message
        == "The website would take you over the daily limit of 10 reports on one detail, so nothing was saved."
      and (e.others else []).is_empty()
    expect shown(id) == "212 555 0100, in_doubt"
  })
}

// ## Through the page

// The lines that a tab shows for the phone number, without its label and its buttons.
pub fn phone_row(tab: BrowserTab) -> List<Text> { tab.texts(css("[data-field=phone] > div > p")) }

test "a new directory tells a visitor that it's empty" with test_tabs {
  play(() => { expect open_tab("/").is_visible("Nothing is listed yet") })
}

test "a visitor sees the places by name, and narrows them by kind or by a search" with test_tabs {
  play(() => {
    ann = joined("ann")
    _ = add_bakery(ann)
    _ = ann.send(Server.places.add(NewPlace { title: "corner Café", kind: "Food and drink" }))
    _ = ann.send(Server.places.add(NewPlace { title: "Elm Dental", kind: "Health" }))
    tab = open_tab("/")
    expect tab.texts(css("li h2")) == ["corner Café", "Elm Dental", "Rye Bakery"]
    expect tab.texts(css(".kinds button")) == ["All 3", "Food and drink 2", "Health 1"]

    tab.type("Search", "elm")
    expect tab.texts(css("li h2")) == ["Elm Dental", "Rye Bakery"]
    tab.click("Food and drink 2")
    for search in ["elm", "555-0100", "5550100", "street RYE"] {
      tab.type("Search", search)
      expect tab.texts(css("li h2")) == ["Rye Bakery"]
    }

    tab.type("Search", "dental")
    expect tab.is_visible("No place matches that.")
  })
}

test "a visitor reads each detail of a place, and can call it or open its site" with test_tabs {
  play(() => {
    hours = "Mon–Fri 07:30–15:00; Sun 00:00–00:00"
    (website, link) =
      each(("rye.example", "https://rye.example"), ("http://rye.example", "http://rye.example"))
    _ = joined("ann").send(Server.places.add(NewPlace { ..bakery, hours, website }))
    tab = open_tab("/")
    tab.click("Rye Bakery")
    expect tab.texts(css(".value")) == [
      "555 0100", "12 Elm Street", "Mon–Fri 7:30 AM–3:00 PM Sun 24 hours", website,
      "Not known yet", "In business", "Rye Bakery", "Food and drink",
    ]
    expect phone_row(tab) == ["555 0100", "Checked once Last backed up Mar 1, 2027"]
    expect tab.attribute("555 0100", "href") == "tel:5550100"
    expect tab.attribute(website, "href") == link

    tab.visit("/places/nowhere")
    expect tab.is_visible("That place isn't in the directory.")
  })
}

test "a newcomer joins and adds a place, and is told of her mistakes" with test_tabs {
  play(() => {
    tab = open_tab("/")
    tab.click("Add the first place")
    join_by_form(tab, "ann")
    tab.type("Name", "Rye Bakery")
    tab.type("Kind", "Food and drink")
    tab.type("Phone", "ask Sam")
    tab.click("No website")
    for day in ["Tue", "Mon"] { tab.click("{day}, line 1") }
    tab.type("Opens, line 1", "07:30")
    tab.click("Add to the directory")
    expect tab.is_visible("Give each line its days and both of its times.")

    tab.type("Closes, line 1", "15:00")
    tab.click("Add to the directory")
    expect tab.is_visible("Enter a phone number, such as 555 0142.")

    tab.type("Phone", "555-0100")
    tab.set_network(:lost_reply(1))
    tab.click("Add to the directory")
    wait(30s)
    expect tab.texts(css(".value"))[..4]
      == ["555 0100", "Not known yet", "Mon–Tue 7:30 AM–3:00 PM", "No website"]
    expect anonymous().send(Server.places.list()).size == 1
  })
}

test "hours from one morning to the next aren't shown as the whole first day" with test_tabs {
  play(() => {
    id = joined("ann").send(Server.places.add(NewPlace { ..bakery, hours: "Sat 09:00–09:00" }))
    expect open_tab("/places/{id}").texts(css("[data-field=hours] .value"))
      == ["Sat 9:00 AM–9:00 AM"]
  })
}

test "two lines that touch are shown as 24 hours, and refused if they'd make more" with test_tabs {
  play(() => {
    tab = joined("ann").open_tab("/add")
    tab.type("Name", "Rye Bakery")
    tab.type("Kind", "Shops")
    tab.click("Add other days or times")
    for (line, opens, closes) in [(1, "09:00", "12:00"), (2, "12:00", "10:00")] {
      tab.click("Sat, line {line}")
      tab.type("Opens, line {line}", opens)
      tab.type("Closes, line {line}", closes)
    }

    tab.click("Add to the directory")
    expect tab.is_visible("Sat has hours that run on for more than 24 hours.")

    tab.type("Opens, line 1", "00:00")
    tab.type("Closes, line 2", "00:00")
    tab.click("Add to the directory")
    expect tab.texts(css("[data-field=hours] .value")) == ["Sat 24 hours"]
  })
}

test "a visitor finds a number that she types with dots, or a link that she pastes" with test_tabs {
  play(() => {
    _ = joined("ann").send(Server.places.add(NewPlace { ..bakery, website: "rye.example" }))
    tab = open_tab("/")
    tab.type("Search", each("555.0100", "https://rye.example/"))
    expect tab.texts(css("li h2")) == ["Rye Bakery"]
  })
}

// The ways to write a number come from the server, so this fails if it learns one that the search
// doesn't.
test "each way to report a place's number or website finds it, and no other" with test_tabs {
  play(() => {
    (ann, phone) = (joined("ann"), "+44 121 496")
    _ = ann.send(Server.places.add(NewPlace { ..bakery, phone, website: "rye.example/menu" }))
    _ = ann.send(Server.places.add(NewPlace { ..bakery, title: "Deli", website: "deli.example" }))

    var searches: List<Text> = [
      "+44 (0)121 496", "+44 ( 0 ) 121496", "HTTPS://rye.example/menu//", "http://rye.example/menu",
    ]
    for property in ["Punctuation", "Symbol", "Space_Separator", "Bidi_Control", "Join_Control"] {
      for gap in chars_with(property) {
        typed = "+44{gap}121{gap}496"
        saved = tidy(:phone, typed) catch _ { continue }
        if match_key(saved) == match_key(phone) { searches.push(typed) }
      }
    }

    tab = open_tab("/")
    missed = searches.filter(search => {
      tab.type("Search", search)
      tab.texts(css("li h2")) != ["Rye Bakery"]
    })

    expect missed == []
  })
}

test "a search for step-free finds only a step-free entrance, and none finds what a place lacks"
    with test_tabs {
  play(() => {
    ann = joined("ann")
    for place in [
      NewPlace { ..bakery, address: "1 Elm St", website: "rye.com", entrance: "Step-free" },
      NewPlace {
        title: "Gluten-Free Deli",
        kind: "Groceries",
        phone: "No phone",
        entrance: "Steps only",
      },
      NewPlace {
        title: "A & B Keys",
        kind: "Shops",
        address: "9 Freeman Street",
        entrance: "Steps only",
      },
      NewPlace { title: "Step Free Shoes", kind: "Shops", address: "No storefront" },
    ] {
      _ = ann.send(Server.places.add(place))
    }

    tab = open_tab("/")
    for (search, found) in [
      ("step-free", "Rye Bakery"),
      ("Step Free", "Rye Bakery"),
      ("rye step-free", "Rye Bakery"),
      ("deli step-free", ""),
      ("store", ""),
      ("phone", ""),
      ("steps only", "A & B Keys, Gluten-Free Deli"),
      ("shoes", "Step Free Shoes"),
    ] {
      tab.type("Search", search)
      expect tab.texts(css("li h2")).join(", ") == found
    }
  })
}

test "any apostrophe finds any other in either search, and makes a duplicate" with test_tabs {
  play(() => {
    (admin, saved) = (signed_in("admin"), apostrophes[each(0..4)])
    _ = (add_bakery(admin), admin.send(Server.places.add(joes(saved))))
    (directory, desk) = (open_tab("/"), admin.open_tab("/desk"))
    for typed in apostrophes {
      directory.type("Search", "joe{typed}s o{typed}hara")
      expect directory.texts(css("li h2")) == ["Joe{saved}s"]
      desk.type(css("[type=search]"), "o{typed}hara")
      wait(1s)
      expect desk.texts(css("tbody a")) == ["Joe{saved}s"]
      expect admin.send(Server.places.add(joes(typed))) fails e
        and e.message.contains("already listed")
    }
  })
}

fn joes(apostrophe: Char) -> NewPlace {
  NewPlace { ..bakery, title: "Joe{apostrophe}s", address: "1 O{apostrophe}Hara St" }
}

test "hours are still there after No set hours is ticked by mistake" with test_tabs {
  play(() => {
    tab = joined("ann").open_tab("/add")
    tab.type("Opens, line 1", "07:30")
    for _ in 0..2 { tab.click("No set hours") }
    expect tab.value("Opens, line 1") == "07:30"
  })
}

test "each field that a place may lack is saved as it's last shown, however often that's ticked"
    with test_tabs {
  play(() => {
    (tab, ticks) = (joined("ann").open_tab("/add"), each(0..4))
    tab.type("Name", "Rye Bakery")
    tab.type("Kind", "Shops")
    tab.type("Address", "12 Elm Street")
    tab.type("Phone", "555 0100")
    tab.type("Website", "rye.example")
    tab.click("Mon, line 1")
    tab.type("Opens, line 1", "07:30")

    // Half a line mustn't stop the form once it's out of sight.
    is_absent = ticks % 2 == 1
    if not is_absent { tab.type("Closes, line 1", "15:00") }
    absent = Field.all.filter_map(field => field.absent.map(it => Text(it)))
    for label in absent {
      for _ in 0..ticks { tab.click(label) }
    }

    expect tab.is_visible("Add other days or times") == not is_absent
    tab.click("Add to the directory")
    entered: List<Text> = ["12 Elm Street", "555 0100", "Mon 07:30–15:00", "rye.example"]
    saved = anonymous().send(Server.places.list()).flat_map(place => {
      Field.all.filter(field => field.absent is not none).filter_map(field => place.value(field))
    })

    expect saved == if is_absent { absent } else { entered }
  })
}

// ## The offer, through the page

// She fills in Add a place with Rye Bakery's name, kind and address, and these other entries.
fn filled_form(member: TestClient, entries: [(Str, Str)] = []) -> BrowserTab {
  tab = member.open_tab("/add")
  tab.type("Name", "rye bakery")
  tab.type("Kind", "Food and drink")
  tab.type("Address", "1 elm st")
  for (label, text) in entries { tab.type(label, text) }
  tab
}

fn typed_in(tab: BrowserTab) -> List<Text> {
  ["Name", "Kind", "Address", "Phone"].map(label => tab.value(label))
}

fn offer_in(tab: BrowserTab) -> List<Text> { tab.texts(css("dialog .quoted p")) }

fn send_and_accept(tab: BrowserTab) {
  tab.click("Add to the directory")
  tab.click("Add my details to it")
}

fn place_count() -> Int { anonymous().send(Server.places.list()).size }

test "she's shown the listed place, and nothing is saved until she adds her details"
    with test_tabs {
  play(() => {
    id = rye_bakery().1
    tab = filled_form(joined("bo"), [("Phone", "212-555-0100")])
    tab.click("Add to the directory")
    expect offer_in(tab) == ["Rye Bakery", "1 Elm St"] and tab.is_focused(css("dialog h2"))
    expect tab.has_text(css("dialog"), "close to it, or is paired with it by a keeper")
    expect report_counts(id) == as_ann_added_it and place_count() == 1

    tab.click("Add my details to it")
    expect tab.address() == "/places/{id}" and place_count() == 1
    expect Field.all.map(field => shown(id, field)) == [
      "Rye Bakery, twice_checked", "Food and drink, twice_checked", "1 Elm St, twice_checked",
      "212 555 0100, twice_checked", "blank", "rye.com, unconfirmed", "blank",
      "In business, unconfirmed",
    ]
    expect report_counts(id) == [2, 2, 2, 2, 0, 1, 0, 1]
  })
}

test "she goes back from the offer to all that she entered, and lists another place"
    with test_tabs {
  play(() => {
    id = rye_bakery().1
    tab = filled_form(joined("bo"), [
      ("Phone", "555-0142"), ("Opens, line 1", "07:30"), ("Closes, line 1", "15:00"),
      ("Entrance", "Step-free"),
    ])
    for label in ["Tue, line 1", "No website", "Add to the directory"] { tab.click(label) }
    match each(0..3) {
      0 => tab.click("Back to my form")
      1 => tab.press("escape")
      else => tab.back()
    }

    expect offer_in(tab) == [] and tab.address() == "/add"
    expect typed_in(tab) == ["rye bakery", "Food and drink", "1 elm st", "555-0142"]

    tab.type("Address", "9 Oak Rd")
    tab.click("Add to the directory")
    expect tab.texts(css(".value"))[..5]
      == ["555 0142", "9 Oak Rd", "Tue 7:30 AM–3:00 PM", "No website", "Step-free"]
    expect place_count() == 2 and report_counts(id) == as_ann_added_it
  })
}

test "she's told which detail is at its limit, and the rest go in without it" with test_tabs {
  play(() => {
    (id, bo) = (rye_bakery().1, joined("bo"))
    for _ in 0..10 { _ = report_phone(bo, id, "212 555 0100") }
    tab = filled_form(bo, [("Phone", "212 555 0100")])
    send_and_accept(tab)
    expect tab.texts(css("[name=phone] .field-error")) == [
      "The phone number would take you over the daily limit of 10 reports on one detail, so nothing was saved.",
    ]
    expect offer_in(tab) == [] and tab.is_focused("Phone")
    expect typed_in(tab) == ["rye bakery", "Food and drink", "1 elm st", "212 555 0100"]
    expect report_counts(id) == [1, 1, 1, 11, 0, 1, 0, 1]

    tab.type("Phone", "")
    send_and_accept(tab)
    expect [Field.title, :kind, :address].all(it => shown(id, it).ends_with("twice_checked"))
  })
}

test "her choice is refused if the place is hidden or moves while she's shown it" with test_tabs {
  play(() => {
    (id, is_hidden) = (rye_bakery().1, each(false, true))
    tab = filled_form(joined("bo"), [("Phone", "212 555 0100")])
    tab.click("Add to the directory")
    if is_hidden {
      signed_in("admin").send(Server.keeping.set_hidden(id, true))
    } else {
      _ = reporter("cy", id, "14 Mill St")
      expect joined("di").send(Server.reports.add(id, :address, "14 Mill St")) == :changed
    }

    wait(5s)
    counts = report_counts(id)
    tab.click("Add my details to it")
    expect tab.has_text(css(".form-error"), no_longer_match) and offer_in(tab) == []
    expect typed_in(tab) == ["rye bakery", "Food and drink", "1 elm st", "212 555 0100"]
    expect report_counts(id) == counts and place_count() == if is_hidden { 0 } else { 1 }
  })
}

test "there's no offer if several places match" with test_tabs {
  play(() => {
    (id, kay) = (rye_bakery().1, signed_in("admin"))
    kay.send(Server.keeping.set_hidden(id, true))
    _ = kay.send(Server.places.add(NewPlace { ..bakery, address: "1 Elm St" }))
    kay.send(Server.keeping.set_hidden(id, false))
    tab = filled_form(joined("bo"))
    tab.click("Add to the directory")
    expect tab.texts(css("[name=title] .field-error"))
      == ["A place with that name and address is already listed."]
    expect tab.count(css("dialog")) == 0 and place_count() == 2
  })
}

test "the offer says if the place has closed or has no address, and she doesn't reopen it"
    with test_tabs {
  play(() => {
    ann = joined("ann")
    id = ann.send(Server.places.add(NewPlace { ..bakery, address: none }))
    for member in [ann, joined("cy")] {
      _ = member.send(Server.reports.add(id, :status, "Closed for good"))
    }

    tab = filled_form(joined("bo"), [("Address", "")])
    tab.click("Add to the directory")
    expect offer_in(tab) == ["Rye Bakery Closed for good", "Its address isn't known yet."]
    tab.click("Add my details to it")
    expect shown(id, :status) == "Closed for good, twice_checked"
    expect report_counts(id) == [2, 2, 0, 1, 0, 0, 0, 3]
  })
}

// What she's told on landing, after "Your details are in."
fn receipt_in(tab: BrowserTab) -> List<Text> { tab.texts(css(".receipt p:not(:first-child)")) }

const backed_all_three = "You backed up the name, kind and address."

test "one neighbor is told that his number is waiting, and the next that it has changed"
    with test_tabs {
  play(() => {
    id = rye_bakery().1
    bo = filled_form(joined("bo"), [("Phone", "212 555 0199")])
    send_and_accept(bo)
    wait(1m)
    expect receipt_in(bo)
      == [backed_all_three, "The phone number that you gave is waiting for a second neighbor."]
    expect shown(id) == "212 555 0100, in_doubt"

    cy = filled_form(joined("cy"), [("Phone", "212 555 0199")])
    send_and_accept(cy)
    expect receipt_in(cy)
      == [backed_all_three, "The phone number has changed, since another neighbor found the same."]
    expect shown(id) == "212 555 0199, twice_checked"

    wait(5s)
    expect receipt_in(bo)
      == [backed_all_three, "The phone number that you gave is no longer waiting."]
    for link in ["All places", "Rye Bakery"] { bo.click(link) }
    expect bo.address() == "/places/{id}" and bo.count(css(".receipt")) == 0
  })
}

test "she's asked about a close correction on the page where she lands" with test_tabs {
  play(() => {
    id = rye_bakery().1
    _ = reporter("cy", id, "ryebread.com", :website)
    tab = filled_form(joined("bo"), [("Website", "www.ryebread.com")])
    send_and_accept(tab)
    expect shown(id, :website) == "rye.com, in_doubt"
    expect tab.texts(css(".question .quoted p")) == ["www.ryebread.com", "ryebread.com"]
    expect receipt_in(tab)[1..] == [
      "The website that you gave is waiting for a second neighbor.",
      "You're asked about the website below.",
    ]

    tab.click("Use this wording: ryebread.com")
    expect receipt_in(tab)[1..] == ["The website that you gave is no longer waiting."]
  })
}

test "she's told that details which the place lacks are waiting, and not that they're listed"
    with test_tabs {
  play(() => {
    _ = rye_bakery()
    tab = filled_form(joined("bo"), [("Opens, line 1", "07:30"), ("Closes, line 1", "15:00")])
    tab.click("Tue, line 1")
    (entrance, nouns) = each(("", "hours"), ("Step-free", "hours and entrance"))
    tab.type("Entrance", entrance)
    send_and_accept(tab)
    expect receipt_in(tab)
      == [backed_all_three, "The {nouns} that you gave are waiting for a second neighbor."]
    expect tab.texts(css("[data-field=hours] .value")) == ["Not known yet"]
  })
}

test "her details go in once, and she's told the same, whatever the network does" with test_tabs {
  play(() => {
    id = rye_bakery().1
    _ = reporter("cy", id, "212 555 0199", :phone)
    tab = filled_form(joined("bo"), [("Phone", "212 555 0199")])
    tab.click("Add to the directory")
    tab.set_network(each(:lost_request(1), :lost_reply(1), :repeat(5s)))
    tab.click("Add my details to it")
    wait(45s)
    expect report_counts(id) == [2, 2, 2, 3, 0, 1, 0, 1]
    expect receipt_in(tab)
      == [backed_all_three, "The phone number has changed, since another neighbor found the same."]
  })
}

test "on a phone, the longest offer fits, and a refusal and the receipt are in sight"
    with test_tabs {
  play(() => {
    (long, bo, kay) = ("w".repeat(120), joined("bo"), signed_in("admin"))
    id = kay.send(Server.places.add(NewPlace { ..bakery, title: long, address: long }))
    for _ in 0..10 { _ = report_phone(bo, id, "555 0100") }
    tab = filled_form(bo, [("Name", long), ("Address", long), ("Phone", "555 0100")])
    tab.resize(360, 640)
    tab.click("Add to the directory")
    expect fits_phone(tab, "dialog *")
    expect tab.bounding_boxes(css("dialog button")).all(box => box.height >= 44.0)

    tab.click("Add my details to it")
    expect is_in_sight(tab, ".field-error")

    tab.type("Phone", "")
    tab.click("Add to the directory")
    kay.send(Server.keeping.set_hidden(id, true))
    tab.click("Add my details to it")
    expect is_in_sight(tab, ".form-error")

    kay.send(Server.keeping.set_hidden(id, false))
    send_and_accept(tab)
    expect is_in_sight(tab, ".receipt")
  })
}

// Whether it's between the bars at the top and the bottom of a screen that's 640 pixels high.
fn is_in_sight(tab: BrowserTab, selector: Str) -> Bool {
  wait(2s)
  fits_phone(tab, selector)
    and tab.bounding_boxes(css(selector)).all(box => box.y >= 52.0 and box.y + box.height <= 584.0)
}

test "a slow offer or refusal doesn't pull her back once she has left the form" with test_tabs {
  play(() => {
    (id, is_refused) = (rye_bakery().1, each(false, true))
    tab = filled_form(joined("bo"))
    if is_refused {
      tab.click("Add to the directory")
      signed_in("admin").send(Server.keeping.set_hidden(id, true))
    }

    tab.set_network(:late_request(5s), only: "/_calls/places/add")
    tab.click(if is_refused { "Add my details to it" } else { "Add to the directory" })
    if is_refused { tab.back() }
    tab.click("Directory")
    wait(20s)
    expect tab.address() == "/"
  })
}

test "she still has her form if her session ends while she's shown the offer" with test_tabs {
  play(() => {
    (id, bo) = (rye_bakery().1, joined("bo"))
    tab = filled_form(bo, [("Phone", "212 555 0100")])
    tab.click("Add to the directory")
    expect bo.post("/_calls/sign_out", "").status() == 204
    wait(1m)
    tab.type("Email", "bo@example.com")
    tab.type("Password", "a-password")
    tab.click("Sign in")
    tab.click("Add my details to it")
    expect report_counts(id) == [2, 2, 2, 2, 0, 1, 0, 1]
  })
}

test "the form is blank again once it has added a place, or her details" with test_tabs {
  play(() => {
    (_, is_listed) = (rye_bakery(), each(false, true))
    tab = filled_form(joined("bo"), [("Address", if is_listed { "1 elm st" } else { "9 Oak Rd" })])
    if is_listed { send_and_accept(tab) } else { tab.click("Add to the directory") }
    if each(false, true) { tab.back() } else { tab.click("Add a place") }
    expect tab.address() == "/add" and typed_in(tab) == ["", "", "", ""]
    expect offer_in(tab) == [] and not tab.screen().contains("rye bakery")
  })
}
