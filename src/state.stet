// What the server saves, and the rules that it follows. Rows are held in memory, and each change is
// synced to a log on disk before the reply is sent.
part access
part state_spec

import calls
import server/backend { Staff, User }
import server/members
import server/members { Members }
import server/saved_state
import server/store
import ../share/field { Field }
import ../share/listing { Accepted, Listing }
import ./closeness { Wording, are_close }
import ./detail {
  Detail, Effect, Fate, Reason, Report, Strike, is_sealed_one_way, is_shown_one_way,
  only_a_match_changes_it,
}
import ./mailbox { shares_mailbox }
import ./roles { Role }
import ./values { match_key }

// A form shows the message that follows each `where`.
pub type UserName = Text
  where not it.is_blank() and it.char_count() <= 100, "Enter a name of up to 100 characters."

// A shop or a service. All that's known of it, even its name, is in its reports.
pub data Place { is_hidden: Bool = false }

// The place's id, the field's name, and how many reports that detail had before this one.
pub type ReportKey = (Text, Text, Int)

// The place's id, the field's name, and the positions of two of that detail's reports.
pub type PairKey = (Text, Text, Int, Int)

pub data ReportIndexes { author: store.Index<(Text, Moment)> }

pub ReportIndexes is store.Indexes<ReportKey, Report> {
  fn add_keys(edit self, _key: ReportKey, report: Report) {
    @author.add((report.author_id, report.at))
  }
}

// Only this module can reach a table that isn't `pub`, so a query has to ask access.stet for rows.
pub type State {
  // By user id. Only keepers may be shown an email address as well.
  pub names: store.Table<Text, UserName> = store.Table(),
  places: store.Table<Text, Place> = store.Table(),  // by id
  reports: store.Table<ReportKey, Report, store.InMemory, ReportIndexes> = store.Table(),
  denials: store.Table<PairKey, ()> = store.Table(),  // The first one's author said "Not the same".
  pairings: store.Table<PairKey, ()> = store.Table(),  // The earlier report is first.
}

pub State is store.Tables

pub const database = saved_state.Database<State>.new()

// Users sign in with an email address that they've shown is theirs. Their session is in a cookie.
pub const store_options: saved_state.Options = saved_state.Options {
  members: members.Options {
    token_transport: :cookie,
    names: :confirmed_emails,
    // So that an admin who leaves can be removed by another. Any admin can then demote or disable
    // the rest, so say that in your README.
    top_role: Role.admin.rank(),
  },
}

pub State is saved_state.Stored {
  keeps_members = true
  keeps_jobs = true
  staff_role = Role.keeper.rank()  // The lowest rank for an export that takes `Staff`.

  // This runs after every change, whichever mutation, job or sign-up made it. If a rule is broken,
  // nothing is saved. Each `proved require` has the prover show that no mutation breaks its rule.
  fn rules(before: State, after: State, edit tx: saved_state.Tx) {
    State { names, places, reports, denials, pairings } = after
    by_keeper = tx.role >= Role.keeper.rank()

    only_own_name = names.all_changes(before.names, (member_id, _, _) => member_id == tx.user_id)
    kept_names =
      tx.keeps_rule("only a keeper can set someone else's name", only_own_name or by_keeper)
    proved require kept_names

    // An account gets its name in the change that makes it. Only ADMIN_EMAIL makes one whose owner
    // is already an admin in that change, and it has to work when no other admin can sign in.
    has_own_mailbox = names.all_changes(before.names, (member_id, old_name, _) => {
      is_from_settings = member_id == tx.user_id and tx.role >= Role.admin.rank()
      old_name is not none or is_from_settings or not shares_mailbox(tx.members, member_id)
    })

    // Joining and inviting leave this test to the store, so it has a message and no proof.
    tx.guard_rule(
      "a mailbox never gets a second account",
      has_own_mailbox,
      message: "That mailbox already has an account or an invitation.",
    )

    places_stay = places.all_changes(before.places, (_, old_place, new_place) => {
      new_place is some(place)
        and (by_keeper or place.is_hidden == (old_place?.is_hidden else false))
    })

    kept_places = tx.keeps_rule("a place is never erased, and only a keeper hides one", places_stay)
    proved require kept_places

    is_honest = reports.all_changes(before.reports, (_, old_report, new_report) => {
      old_report is not none
        or (new_report is some(it) and it.author_id == tx.user_id and it.at == tx.now)
    })

    kept_honest = tx.keeps_rule("a new report is in its author's name, and dated now", is_honest)
    proved require kept_honest

    reports_stay = reports.all_changes(before.reports, (_, old_report, new_report) => {
      was = old_report else return true
      new_report is some(it) and it == Report { ..was, strike: it.strike }
    })

    kept_reports = tx.keeps_rule("a report is never rewritten or erased", reports_stay)
    proved require kept_reports

    keeper_strikes = reports.all_changes(before.reports, (_, old_report, new_report) => {
      by_keeper or old_report?.strike == new_report?.strike
    })

    kept_strikes = tx.keeps_rule("only a keeper strikes or restores a report", keeper_strikes)
    proved require kept_strikes

    is_signed = reports.all_changes(before.reports, (_, old_report, new_report) => {
      strike = new_report?.strike else return true
      old_report?.strike == strike or strike.keeper_id == tx.user_id
    })

    kept_signed = tx.keeps_rule("a strike is in the name of the keeper who made it", is_signed)
    proved require kept_signed

    // An opening report is accepted on one person's word, so this is what stops anyone acting
    // alone.
    opens_new_place = reports.all_changes(before.reports, (key, old_report, new_report) => {
      old_report is not none or new_report?.is_opening != true or not before.places.has(key.0)
    })

    kept_openings = tx.keeps_rule("only a new place gets opening values", opens_new_place)
    proved require kept_openings

    comes_last = reports.all_changes(before.reports, ((id, field, position), old_report, _) => {
      old_report is not none
        or before.reports.count_under((id, field)) <= position < reports.count_under((id, field))
    })

    kept_order = tx.keeps_rule("a new report goes after its detail's others", comes_last)
    proved require kept_order

    is_listed = reports.all_changes(before.reports, (key, old_report, _) => {
      old_report is not none or places.get(key.0)?.is_hidden == false
    })

    kept_listed = tx.keeps_rule("only a listed place takes reports", is_listed)
    proved require kept_listed

    // Wrongly false, a strike could publish a correction that was taken back. Wrongly true, one
    // person could undo a change. It's no invariant, since a later strike can change what's sealed.
    withdraws_rightly = reports.all_changes(before.reports, (key, old_report, _) => {
      old_report is not none or after.withdraws_rightly(key)
    })

    tx.guard_rule("a report withdraws its author's last just if that's sealed", withdraws_rightly)
    if not tx.skips_proof {
      proved require if before.is_numbered() { withdraws_rightly }
    }

    denies_own = denials.all_changes(before.denials, ((id, field, own, _), _, denial) => {
      denial is not none and reports.get((id, field, own))?.author_id == tx.user_id
    })

    tx.guard_rule("only a report's author says no for it, and that's for good", denies_own)
    if not tx.skips_proof {
      proved require if before.is_numbered() { denies_own }
    }

    // A keeper who could pair her own correction could put it in front of any neighbor.
    pairs_others = pairings.all_changes(before.pairings, ((id, field, first, second), _, _) => {
      by_keeper
        and reports.get((id, field, first)) is some(one)
        and reports.get((id, field, second)) is some(other)
        and one.author_id != tx.user_id
        and other.author_id != tx.user_id
    })

    kept_pairs = tx.keeps_rule("only a keeper pairs or unpairs, and never her own", pairs_others)
    proved require kept_pairs
  }

  // A start tests this too, so it also covers rows from a backup or another release.
  fn invariants(before: State, after: State, edit checks: saved_state.Checks) {
    has_no_gaps = after.leaves_no_gaps(before)
    checks.guard_rule("a detail's reports are numbered from 0, with no gaps", has_no_gaps)
    proved require if before.is_numbered() and has_no_gaps and checks.have_passed() {
      after.is_numbered()
    }
  }
}

// A keeper picks a report by its position in a list, and it's struck by the position in its key.
fn State.leaves_no_gaps(self, before: State) -> Bool {
  claim if result and @reports.has_same_origin(before.reports) and before.is_numbered() {
    @is_numbered()
  }

  @reports.all_changes(before.reports, ((id, field, position), _, new_report) => {
    new_report is not none
      and (position == 0 or (position > 0 and @reports.has((id, field, position - 1))))
  })
}

// Judges a report by the ones before it, including any that the same change added.
fn State.withdraws_rightly(self, key: ReportKey) -> Bool {
  claim if @has_right_withdrawal(key) { result }

  report = @reports.get(key) else return true
  if report.is_opening { return not report.withdraws_last }

  (id, field, position) = key
  var earlier = List<Report>()
  for i in 0..position {
    invariant @has_before((id, field, i), earlier)

    earlier.push(@reports.get((id, field, i)) else return true)  // Another rule refuses a gap.
  }

  report.withdraws_last == Detail(earlier).would_withdraw(report.author_id)
}

fn State.detail(self, place_id: Str, field: Field) -> Detail {
  claim @holds(place_id, field, result.reports)

  // This is a loop since a proof can't tell which row each of `values()` came from.
  var reports = List<Report>()
  for row in @reports.all().under((place_id, field.name)) {
    invariant every key: ReportKey {
      if @is_numbered() and key.0 == place_id and key.1 == field.name {
        if key.2 < reports.size {
          @reports.row(key) == reports.get(key.2) and _rest.rows_left().get(key) is none
        } else {
          @reports.row(key) == _rest.rows_left().get(key)
        }
      }
    }

    reports.push(row.value())
  }

  Detail(reports)
}

// ## Changing rows

// Reports are kept for good, so this stops one member from filling the server.
const daily_limit = 500

// This slows a member who tries one value after another to find a sealed one. It doesn't stop her
// where there are only a few to pick from.
const daily_limit_per_detail = 10

pub fn State.add_place(edit self, edit tx: saved_state.Tx, opening: Map<Field, Text>) -> Text {
  @check_daily_limit(tx, adding: opening.size)
  id = tx.new_id()
  @places.insert(id, Place {})
  for field, value in opening {
    invariant @has_only_appended(old self)
    invariant @has_right_withdrawals(old self)

    report = Report { author_id: tx.user_id, value, at: tx.now, is_opening: true }
    @append(id, field, report)
  }

  id
}

pub fn State.add_report(
  edit self,
  tx: saved_state.Tx,
  place_id: Str,
  field: Field,
  value: Str,
  is_taken_up: Bool = false,
) {
  claim if succeeds {
    @has_added(old self, tx, place_id, field, value, is_taken_up)
  }

  claim if succeeds and (old self).is_numbered() { @has_right_withdrawals(old self) }

  @check_daily_limit(tx, adding: 1)
  earlier = @detail(place_id, field)
  recent = recent_reports_on(earlier, tx)
  if recent >= daily_limit_per_detail {
    fail calls.invalid("You've reported on this {recent} times in a day. Try tomorrow.")
  }

  @append(place_id, field, earlier.next_report(tx.user_id, value, tx.now, is_taken_up))
  prove if (old self).is_numbered() { @has_right_withdrawals(old self) } by {
    follows_its_detail(old self, self, Text(place_id), field, earlier)
  }
}

// Saves a report on each of these details of one place, or else on none. A refusal names every
// detail that's over a limit, for the input that has its field's name.
pub fn State.add_reports(edit self, tx: saved_state.Tx, place_id: Str, found: Map<Field, Text>) {
  claim @differs_only_for(old self, place_id)
  claim if succeeds {
    every field: Field {
      @has_reported(old self, tx, place_id, field, found.get(field))
    }
  } else {
    identical(self, old self)
  }

  claim @has_only_appended(old self) and @reports.has_same_origin(old @reports)
  claim if (old self).is_numbered() { @has_right_withdrawals(old self) }

  room = daily_limit - @recent_reports(tx)
  var reports = Map<Field, Report>(), refusals = List<calls.CallError>()
  for field, value in found {
    invariant every it, report in reports {
      found.get(it) is some(given) and @is_next_report(tx, place_id, it, given, report)
    }

    invariant every it, _ in found { _rest.has(it) or reports.has(it) or not refusals.is_empty() }

    earlier = @detail(place_id, field)
    if recent_reports_on(earlier, tx) >= daily_limit_per_detail {
      refusals.push(over_limit(field, "{daily_limit_per_detail} reports on one detail"))
    } else if reports.size >= room {
      refusals.push(over_limit(field, "{daily_limit} reports in all"))
    } else {
      reports[field] = earlier.next_report(tx.user_id, value, tx.now, false)
    }
  }

  if not refusals.is_empty() { fail calls.invalid_fields(refusals) }
  for field, report in reports {
    invariant @has_only_appended(old self) and @has_only_new_rows_from(old self, place_id, reports)
    invariant @reports.has_same_origin(old @reports)
    invariant every it, _ in reports {
      if _rest.has(it) {
        @report_count(place_id, it.name) == (old self).report_count(place_id, it.name)
      }
    }

    invariant every it, added in reports {
      _rest.has(it) or @has_appended(old self, place_id, it, added)
    }

    @append(place_id, field, report)
  }

  prove if (old self).is_numbered() { @has_right_withdrawals(old self) } by {
    each_follows_its_detail(old self, self, tx, Text(place_id), reports)
  }
}

fn over_limit(field: Field, limit: Str) -> calls.CallError {
  calls.invalid(
    "The {field.noun} would take you over the daily limit of {limit}, so nothing was saved.",
    field: field.name,
  )
}

pub fn State.add_denial(edit self, question: Question) { @denials.put(question.denial_key(), ()) }

fn State.append(edit self, place_id: Str, field: Field, take report: Report) {
  spec key = (Text(place_id), Text(field.name), (old self).report_count(place_id, field.name))
  claim key.2 <= Int.max_value() and @reports.differs_only_at(old @reports, key)
  claim old @reports.row(key) is none and @reports.row(key) == old report
  claim every other: ReportKey {
    added = if other.0 == place_id and other.1 == field.name { 1 } else { 0 }
    @report_count(other.0, other.1) == (old self).report_count(other.0, other.1) + added
  }

  position = @reports.count_under((place_id, field.name))
  @reports.insert((place_id, field.name, position), report)
}

fn State.check_daily_limit(self, tx: saved_state.Tx, adding: Int) {
  if @recent_reports(tx) + adding > daily_limit {
    fail calls.invalid("That's as many reports as one person can make in a day. Try tomorrow.")
  }
}

// How many reports the caller has made in the last 24 hours.
fn State.recent_reports(self, tx: saved_state.Tx) -> Int {
  @reports.all_by(it => it.author).under(tx.user_id).after((tx.user_id, tx.now - 24h)).count()
}

fn recent_reports_on(detail: Detail, tx: saved_state.Tx) -> Int {
  detail.reports.count(it => it.author_id == tx.user_id and it.at > tx.now - 24h)
}
