// Scenes get their users from `joined`, `signed_in` and `join_by_form`, and from people.tests.
import tasks
import test_tabs { BrowserTab, open_tab }
import server/scenarios {
  Checkpoint, Reply, TestClient, anonymous, as_user, becomes_true, checkpoint, last_as_reply, start,
  wait,
}
import ./main { play, play_with_older_addresses }
import ./people { id_of, invited }

// `Server.FILE.NAME(…)` makes the call that the page would. A client's `send` sends it and returns
// the result, or fails as it would on the page. `post_call` returns the whole reply.
pub fn joined(name: Str) -> TestClient {
  if not anyone_may_join { return invited(name).0 }
  as_user(name).with_login(post_join(name, ask_for_code(name)))
}

// Wherever these helpers take a name, they also take a whole address.
pub fn address_of(name: Str) -> Text {
  if name.has('@') { name } else { "{name}@example.com" }
}

fn ask_for_code(name: Str) -> Text {
  since = checkpoint()
  _ = post_join(name, none)
  mailed_code(name, since)
}

fn post_join(name: Str, code: Text?) -> Reply {
  anonymous().post_call(Server.account.join(name.cut('@').0, address_of(name), "a-password", code))
}

// Returns the code in the newest mail to them, which starts with that or with a link that ends in
// it.
pub fn mailed_code(name: Str, since: Checkpoint) -> Text {
  to_them: Text = "MAIL {address_of(name).lower_ascii()}"
  expect becomes_true(20s, () => not since.outgoing_calls(to_them).is_empty())
  line = copy last_as_reply(since.outgoing_calls(to_them)).body.lines()[0]
  Text(line.cut('#').1 else line)
}

// The settings in `play` add an admin, who is `signed_in("admin")`.
pub fn signed_in(name: Str) -> TestClient {
  signing_in = Server.account.sign_in(address_of(name), "a-password")
  as_user(name).with_login(anonymous().post_call(signing_in))
}

pub fn join_by_form(tab: BrowserTab, name: Str) {
  if not anyone_may_join {
    _ = invited(name)
    return sign_in_by_form(tab, name, "a-password")
  }

  tab.click("Create an account")
  tab.type("Email", address_of(name))
  tab.type("Name", name)
  tab.type("Password", "a-password")
  since = checkpoint()
  tab.click("Join")
  tab.type("Code", mailed_code(name, since))
  tab.click("Join")
}

// A test of joining has only this to check where keepers invite everyone.
pub fn expect_joining_is_refused() {
  expect post_join("ann", none).contains("You need an invitation")
}

pub fn sign_in_by_form(tab: BrowserTab, name: Str, password: Str) {
  tab.type("Email", address_of(name))
  tab.type("Password", password)
  tab.click("Sign in")
}

test "signing in takes the right password, which its owner can change" with scenarios, test_tabs {
  play(() => {
    (_, tab) = (joined("ann"), open_tab("/account"))
    sign_in_by_form(tab, "ann", "a-wrong-one")
    expect tab.is_visible("Those details don't match an account.")
    sign_in_by_form(tab, "ann", "a-password")
    tab.visit("/account")
    tab.type("Current password", "a-password")
    tab.type("New password", "another-password")
    tab.click("Change password")
    expect tab.is_visible("Your password has been changed.")
  })
}

test "nobody joins without the code that was mailed to their address" with scenarios {
  play(() => {
    since = checkpoint()
    _ = post_join("ann", none)
    code = if anyone_may_join { mailed_code("ann", since) } else { "" }
    refusal = if anyone_may_join { "That code is wrong" } else { "You need an invitation" }
    expect post_join("bo", code).contains(refusal)
    expect anonymous().send(Server.account.sign_in("bo@example.com", "a-password")) fails _
  })
}

// ## One mailbox is one neighbor

const mailbox_is_taken = "That mailbox already has an account or an invitation."

fn post_invitation(keeper: TestClient, address: Str) -> Reply {
  keeper.post_call(Server.people.invite("A neighbor", address, :member))
}

fn addresses(keeper: TestClient) -> List<Text> {
  keeper.send(Server.people.list()).map(person => person.email)
}

test "a mailbox can't get a second account, even once its first is disabled" with scenarios {
  play(() => {
    if not anyone_may_join { return expect_joining_is_refused() }
    (_, (kim, _)) = (joined("ann"), invited("kim", :keeper))
    if each(false, true) {
      kim.send(Server.people.set_disabled(id_of(kim, "ann"), true))
    }

    expect post_join("Ann+1", ask_for_code("Ann+1")).contains(mailbox_is_taken)
    expect post_invitation(kim, "ann+2@example.com").contains(mailbox_is_taken)
    _ = (joined("a.nn@example.com"), joined("ann@example.org"))
    expect addresses(kim)[3..] == ["a.nn@example.com", "ann@example.org"]
  })
}

test "a mailbox at gmail.com can't join or be invited again at googlemail.com" with scenarios {
  play(() => {
    if not anyone_may_join { return expect_joining_is_refused() }
    (_, admin, alias) = (joined("bo@gmail.com"), signed_in("admin"), "b.o+x@googlemail.com")
    expect post_join(alias, ask_for_code(alias)).contains(mailbox_is_taken)
    expect post_invitation(admin, alias).contains(mailbox_is_taken)
    expect addresses(admin) == ["admin@example.com", "bo@gmail.com"]
  })
}

test "nobody learns that a mailbox is taken without a code that was mailed to it" with scenarios {
  play(() => {
    _ = joined("ann")
    for code in [none, some(Text("123456"))] {
      (taken, free) = (post_join("Ann+1", code), post_join("Amy+1", code))
      expect taken.status() == free.status() and taken.body == free.body
    }
  })
}

test "at gmail.com dots don't count, but an address is kept as it was given"
    with scenarios, test_tabs {
  play(() => {
    if not anyone_may_join { return expect_joining_is_refused() }
    _ = joined("b.o+shops@gmail.com")
    expect signed_in("b.o+shops@gmail.com").send(Server.account.me()) is not none

    tab = open_tab("/account")
    join_by_form(tab, "bo@gmail.com")
    expect tab.is_visible(mailbox_is_taken)
    expect anonymous().send(Server.account.sign_in("bo@gmail.com", "a-password")) fails _
  })
}

test "of two requests for one mailbox that come at once, just one makes an account" with scenarios {
  play(() => {
    if not anyone_may_join { return expect_joining_is_refused() }
    (admin, invitations) = (signed_in("admin"), each(0..=2))
    wanted = ["cy+1@example.com", "cy+2@example.com"]
    codes = wanted.map(address => ask_for_code(address))
    simulate(only: [], () => {
      replies = tasks.map_index(2, i => {
        if i < invitations {
          post_invitation(admin, wanted[i])
        } else {
          post_join(wanted[i], codes[i])
        }
      })

      winner = replies.find_where(it => it.status() == 200) else panic("both were refused")
      expect replies[1 - winner].contains(mailbox_is_taken)
      expect addresses(admin) == ["admin@example.com", wanted[winner]]
    })
  })
}

// Each row is one mailbox, however much it's like another.
const mailboxes: List<List<Text>> = [
  ["ann@example.com", "ANN+1@Example.com", "ann+a.b+c@example.com"],
  ["a.nn@example.com", "a.nn+@example.com", "A.nn+ann@example.com"],
  ["ann@gmail.com", "a.n.n@GMAIL.com", "an.n+b.o@gmail.com"],
]

type Pick = Int where 0 <= it <= 2
type Action = join | invite | withdraw | disable
data Step { action: Action, mailbox: Pick, spelling: Pick }
type Steps = List<Step> where it.size <= 10

// A mailbox's one account or invitation.
data Holder { id: Text, address: Text, is_invited: Bool, is_disabled: Bool = false }

// All but an invitation that's sent again are refused.
table status_for_same_address(is_invited: Bool, was_invited: Bool, is_disabled: Bool) -> Int {
  true  | true | false => 200
  true  | _    | _     => 409
  false | true | true  => 403
  false | _    | _     => 400
}

fn compare_with_model(steps: [Step]) {
  admin = signed_in("admin")
  var holders = Map<Int, Holder>()
  for step in steps {
    (address, holder) = (mailboxes[step.mailbox][step.spelling], copy holders.get(step.mailbox))
    match step.action {
      :join | :invite => {
        is_invited = step.action is :invite or not anyone_may_join
        reply = if is_invited {
          post_invitation(admin, address)
        } else {
          post_join(address, ask_for_code(address))
        }

        if holder is some(it) and it.address == address {
          expect reply.status()
            == status_for_same_address(is_invited, it.is_invited, it.is_disabled)
        } else if holder is not none {
          expect reply.status() == 409 and reply.contains(mailbox_is_taken)
        } else {
          expect reply.status() == 200
          holders[step.mailbox] = Holder { id: id_of(admin, address), address, is_invited }
        }
      }
      :withdraw => if holder is some(it) and it.is_invited {
        admin.send(Server.people.withdraw(it.id))
        _ = holders.swap_remove(step.mailbox)
      }
      :disable => if holder is some(it) {
        admin.send(Server.people.set_disabled(it.id, true))
        holders[step.mailbox] = Holder { ..it, is_disabled: true }
      }
    }

    expect addresses(admin)[1..].sorted() == holders.values().map(it => it.address).sorted()
    wait(5m)  // This lets its mail go out.
  }
}

test "an address is let in just if its mailbox is free" (steps: Steps) with scenarios {
  set_time_limit(5m)

  // Drawn steps seldom meet at one mailbox, so every address is tried after them.
  action = each(Action.join, :invite)
  sweep = List.filled_by(9, i => Step { action, mailbox: i % 3, spelling: i / 3 })
  play(() => compare_with_model(steps + sweep))
}

test "a disabled account or invitation still holds its mailbox" with scenarios {
  first = Step { action: each(:join, :invite), mailbox: 0, spelling: 0 }
  second = Step { action: each(:join, :invite), mailbox: 0, spelling: each(0, 1) }
  play(() => compare_with_model([first, Step { ..first, action: :disable }, second]))
}

test "an invitation can be sent again, and holds its mailbox until it's withdrawn" with scenarios {
  (first, other) = (
    Step { action: :invite, mailbox: 0, spelling: 1 },
    Step { action: each(:join, :invite), mailbox: 0, spelling: 0 },
  )
  play(() => compare_with_model([first, first, other, Step { ..first, action: :withdraw }, other]))
}

test "ADMIN_EMAIL adds an admin at a mailbox that's taken, and what was there still works"
    with scenarios {
  play(() => {
    (_, admin) = (joined("ann"), signed_in("admin"))
    expect post_invitation(admin, "bo@example.com").status() == 200
    for name in ["ann+admin", "bo+admin"] {
      start(["ADMIN_EMAIL={address_of(name)}"])
      expect signed_in(name).send(Server.account.is_admin())
    }

    expect not signed_in("ann").send(Server.account.is_admin())
    expect invited("bo").0.send(Server.account.me())?.name == "bo"  // This sends it again.
  })
}

// ## An address outside ASCII

const not_ascii = "An address can only have plain letters from a to z, digits and punctuation"

fn expect_refused_without_mail(keeper: TestClient, address: Str) {
  (before, since) = (addresses(keeper), checkpoint())
  expect post_invitation(keeper, address).contains(not_ascii)
  if anyone_may_join {
    expect post_join(address, none).contains(not_ascii)
    expect post_join(address, "123456").contains(not_ascii)
  }

  wait(1m)
  expect since.outgoing_calls("MAIL").is_empty() and addresses(keeper) == before
}

test "an address outside ASCII can't join or be invited, and is sent no mail" with scenarios {
  play(() => {
    _ = (joined("ann@xn--bcher-kva.example"), joined("zed"))
    address = each("ann@bücher.example", "zed@ｅxample.com", "josé@example.com")
    expect_refused_without_mail(invited("kay", :keeper).0, address)
  })
}

type OutsideAscii = Char where it > '\u{7f}'

test "that goes for any such character, anywhere in an address" (odd: OutsideAscii) with scenarios {
  set_time_limit(5m)
  play(() => {
    (admin, plain) = (signed_in("admin"), "a+b@c.de")
    for at in 0..=plain.size {
      expect_refused_without_mail(admin, "{plain[..at]}{odd}{plain[at..]}")
    }
  })
}

test "either form says why it refuses such an address" with scenarios, test_tabs {
  play(() => {
    (office, address) =
      (signed_in("admin").open_tab("/people"), each("ann@bücher.example", "josé@example.com"))
    office.type("Their name", "Ann")
    office.type("Their email", address)
    office.click("Invite")
    expect office.screen().contains(not_ascii)
    if not anyone_may_join { return }

    tab = open_tab("/account")
    tab.click("Create an account")
    tab.type("Email", address)
    tab.type("Name", "Ann")
    tab.type("Password", "a-password")
    tab.click("Join")
    expect tab.screen().contains(not_ascii)
  })
}

test "either form still ignores spaces around an address" with scenarios, test_tabs {
  play(() => {
    admin = signed_in("admin")
    office = admin.open_tab("/people")
    office.type("Their name", "Ann")
    office.type("Their email", " ann@example.com ")
    office.click("Invite")
    expect addresses(admin)[1] == "ann@example.com"
    if not anyone_may_join { return }

    since = checkpoint()
    _ = post_join(" bo@example.com ", none)
    _ = post_join(" bo@example.com ", mailed_code("bo", since))
    expect addresses(admin)[2] == "bo@example.com"
  })
}

test "an account or an invitation that already has such an address still works"
    with scenarios, test_tabs {
  play_with_older_addresses(() => {
    tab = open_tab("/people")
    sign_in_by_form(tab, "josé", "a-password")
    expect tab.is_visible("zoë@example.com")
    expect invited("zoë").0.send(Server.account.me()) is not none  // This sends it again.
  })
}
