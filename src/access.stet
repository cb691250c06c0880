// Who may see and do what. Queries and mutations get their rows from these functions, and don't
// test the user themselves.
part of state

const no_such_place = "That place isn't in the directory."

pub fn is_keeper(user: User) -> Bool { user.role >= Role.keeper.rank() }

// ## Anyone

// A place that the caller may see. Only this module can make one, so no query can skip that test.
pub type VisiblePlace { pub readonly id: Text, is_hidden: Bool }

pub fn State.listed_places(self) -> List<VisiblePlace> {
  claim every place in result { @is_listed(place.id) and not place.is_hidden }
  claim every id: Text {
    if @is_listed(id) {
      any place in result { place.id == id }
    }
  }

  @all_places().filter(place => not place.is_hidden)
}

fn State.all_places(self) -> List<VisiblePlace> {
  @places.all().to_list().map(((id, place)) => VisiblePlace { id, is_hidden: place.is_hidden })
}

// A keeper may also read a hidden place.
pub fn State.place_to_read(self, user: User?, id: Str) -> VisiblePlace {
  claim succeeds == @is_visible_to(user, id)

  sees_hidden = user is some(member) and is_keeper(member)
  if @places.get(id) is some(place) and (sees_hidden or not place.is_hidden) {
    return VisiblePlace { id, is_hidden: place.is_hidden }
  }

  fail calls.not_found(no_such_place)
}

pub fn State.accepted(self, place: VisiblePlace, field: Field) -> Accepted? {
  claim @shows(place.id, field, result)

  @detail(place.id, field).accepted()
}

pub fn State.listing(self, place: VisiblePlace) -> Listing {
  claim result.id == place.id and @is_faithful(result)

  var details = Map<Field, Accepted>()
  for done, field in Field.all {
    invariant every it: Field {
      if Int(it) < done { @shows(place.id, it, details.get(it)) } else { not details.has(it) }
    }

    if @accepted(place, field) is some(accepted) { details[field] = accepted }
  }

  Listing { id: place.id, is_hidden: place.is_hidden, details }
}

// ## Members

pub fn State.place_to_report_on(self, user: User, id: Str) -> VisiblePlace {
  place = @place_to_read(user, id)
  if place.is_hidden {
    fail calls.invalid("That place is hidden, so it takes no reports.")
  }

  place
}

// Her correction to this detail, if it's still waiting for a second person.
pub fn State.own_waiting(self, user: User, place: VisiblePlace, field: Field) -> Text? {
  claim if result is some(value) { @has_said(user.id, place.id, field, value) }

  @detail(place.id, field).waiting_value_of(user.id)
}

pub fn State.needs_check_from(self, user: User, place: VisiblePlace, field: Field) -> Bool {
  claim @asks(user.id, place.id, field, result)

  @detail(place.id, field).needs_check_from(user.id)
}

// Whether she's asked for a second check of this detail, or has a question about it.
pub fn State.awaits(self, user: User, place: VisiblePlace, field: Field) -> Bool {
  detail = @detail(place.id, field)
  detail.needs_check_from(user.id) or not @questions_in(user, place.id, field, detail).is_empty()
}

// A report's place in its detail's history, and what it says. It has no author.
pub data Correction { position: Size, value: Text }

// Does she mean the same by her own correction as another neighbor does by his?
pub data Question { place_id: Text, field: Field, own: Correction, other: Correction }

fn Question.denial_key(self) -> PairKey { (@place_id, @field.name, @own.position, @other.position) }

// This is the only way for a member to read another's waiting correction.
pub fn State.questions_for(self, user: User, place: VisiblePlace, field: Field) -> List<Question> {
  claim @has_questions(user.id, place.id, field, result)

  @questions_in(user, place.id, field, @detail(place.id, field))
}

fn State.questions_in(
  self,
  user: User,
  place_id: Str,
  field: Field,
  detail: Detail,
) -> List<Question> {
  claim @are_questions_in(detail, user.id, place_id, field, result)

  if @places.get(place_id)?.is_hidden != false { return [] }
  own = correction_at(detail, detail.waiting_position_of(user.id) else return [])
  (wording, listed) = (Wording(field, own.value), detail.value().map(it => Wording(field, it)))
  var questions = List<Question>()
  waiting = detail.positions_of(:waiting)
  for done, position in waiting {
    invariant every it: Question {
      questions.has(it)
        == (it.place_id == place_id
          and it.field == field
          and @calls_for(detail, user.id, it)
          and waiting[..done].has(it.other.position))
    }

    invariant every j in 0..questions.size {
      every i in 0..j { questions[i].other.position < questions[j].other.position }
    }

    if position == own.position { continue }
    question = Question { place_id, field, own, other: correction_at(detail, position) }
    if @denials.has(question.denial_key()) { continue }
    if @pairings.has(pairing_key(place_id, field, own.position, position))
        or are_close(wording, Wording(field, question.other.value), listed) {
      questions.push(question)
    }
  }

  questions
}

fn correction_at(detail: Detail, position: Size) -> Correction {
  Correction { position, value: detail.reports[position].value }
}

// A report has no position here, since a gap would show when a sealed one was made.
pub data ReadReport { report: Report, fate: Fate, effect: Effect }

// The reports that she may read, oldest first, and how many others are sealed from her.
pub fn State.reports_to_read(
  self,
  user: User,
  place: VisiblePlace,
  field: Field,
) -> (List<ReadReport>, Size) {
  claim any saved: Detail {
    @holds(place.id, field, saved.reports) and are_readable_in(user, saved, result.0, result.1)
  }

  detail = @detail(place.id, field)
  readable_in(user, detail)
}

fn readable_in(user: User, detail: Detail) -> (List<ReadReport>, Size) {
  claim are_readable_in(user, detail, result.0, result.1)

  var readable = List<ReadReport>()
  for position, report in detail.reports {
    if is_readable(user, detail, position) {
      readable.push(ReadReport {
        report,
        fate: detail.fate(position),
        effect: detail.effect(position),
      })
    }
  }

  sealed_count = detail.reports.size - readable.size
  (readable, sealed_count)
}

// A correction is sealed so that the second neighbor can't copy it.
fn is_readable(user: User, detail: Detail, position: Size) -> Bool {
  claim result == may_read(user, detail, position)

  // No other member reads a correction that's waiting, or a struck report and the reason for that.
  claim if result and (detail.doubts(position) or detail.reports[position].strike is not none) {
    detail.reports[position].author_id == user.id or user.role >= Role.keeper.rank()
  }

  detail.effect(position) is not :unmatched
    or detail.reports[position].author_id == user.id
    or is_keeper(user)
}

pub spec fn are_readable_in(
  user: User,
  saved: Detail,
  given: [ReadReport],
  sealed_count: Int,
) -> Bool {
  positions = range_list(0, saved.reports.size).filter(it => may_read(user, saved, it))
  given.size == positions.size
    and sealed_count == saved.reports.size - positions.size
    and every i, position in positions {
      given[i] == ReadReport {
        report: saved.reports[position],
        fate: saved.fate(position),
        effect: saved.effect(position),
      }
    }
}

pub spec fn may_read(user: User, detail: Detail, position: Size) -> Bool {
  report = detail.reports.get(position) else return false
  detail.is_open(position) or report.author_id == user.id or user.role >= Role.keeper.rank()
}

// Names can repeat, so a keeper is also given each author's address. Anyone else gets none.
pub fn email_to_read(user: User, accounts: Members, author_id: Str) -> Text? {
  claim is_email_fit_for(user, accounts, author_id, result)

  if is_keeper(user) { accounts.get(author_id)?.name } else { none }
}

pub spec fn is_email_fit_for(user: User, accounts: Members, author_id: Str, email: Text?) -> Bool {
  if user.role >= Role.keeper.rank() {
    email == accounts.get(author_id)?.name
  } else {
    email is none
  }
}

// ## Keepers
// The server only gives a `Staff` to an export that a keeper or an admin has called.

pub fn State.whole_detail(self, _keeper: Staff, place_id: Str, field: Field) -> Detail {
  @detail(place_id, field)
}

pub fn State.strike(edit self, _keeper: Staff, tx: saved_state.Tx, key: ReportKey, reason: Reason) {
  _ = @reports.update(key, report => { report.strike = Strike { keeper_id: tx.user_id, reason } })
}

pub fn State.restore(edit self, _keeper: Staff, key: ReportKey) {
  _ = @reports.update(key, report => { report.strike = none })
}

fn pairing_key(place_id: Str, field: Field, one: Int, other: Int) -> PairKey {
  (place_id, field.name, min(one, other), max(one, other))
}

// The positions of each two reports that are paired, with the earlier first.
pub fn State.pairings_of(self, _keeper: Staff, place_id: Str, field: Field) -> Set<(Int, Int)> {
  Set.of(@pairings.all().under((place_id, field.name)).keys().map(it => (it.2, it.3)))
}

// The same for each "Not the same", with the report whose author said it first.
pub fn State.denials_of(self, _keeper: Staff, place_id: Str, field: Field) -> Set<(Int, Int)> {
  Set.of(@denials.all().under((place_id, field.name)).keys().map(it => (it.2, it.3)))
}

pub fn State.set_paired(
  edit self,
  _keeper: Staff,
  tx: saved_state.Tx,
  place_id: Str,
  field: Field,
  positions: (Int, Int),
  is_paired: Bool,
) {
  for position in [positions.0, positions.1] {
    report = @reports.get((place_id, field.name, position))
      else fail calls.not_found("There's no such report.")
    if report.author_id == tx.user_id {
      fail calls.forbidden("One of those is your own, so that's for another keeper to decide.")
    }
  }

  key = pairing_key(place_id, field, positions.0, positions.1)
  if is_paired { @pairings.put(key, ()) } else { @pairings.remove(key) }
}

pub fn State.hidden_places(self, _keeper: Staff) -> List<VisiblePlace> {
  @all_places().filter(place => place.is_hidden)
}

pub fn State.set_hidden(edit self, _keeper: Staff, id: Str, is_hidden: Bool) {
  is_found = @places.update(id, place => { place.is_hidden = is_hidden })
  if not is_found { fail calls.not_found(no_such_place) }
}
