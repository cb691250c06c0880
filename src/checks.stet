// A member's list of the details that she could check.
import server/backend { Now, User }
import ../share/field { Field, closed_for_good }
import ../share/listing { Listing }
import ./state { Question, State, VisiblePlace }

const old_age = 24h * 180

pub type Topic =
  | second_check  // Her report could settle it.
  | getting_old   // Nobody has backed it up for a long time.
  | waiting       // She has reported, and it's up to someone else.

pub data Check {
  key field: Field,
  topic: Topic,
  my_waiting: Text? = none,
  questions: List<Question> = [],
}

pub data PlaceChecks { place: Listing, checks: List<Check> }

export query list(user: User, db: State, now: Now) -> List<PlaceChecks> {
  claim succeeds and every it in result {
    db.is_listed(it.place.id)
      and db.is_faithful(it.place)
      and every check in it.checks { is_hers(user, db, it.place.id, check) }
  }

  db.listed_places().filter_map(place => {
    checks =
      fields_to_check(user, db, place).filter_map(field => check_for(user, db, now, place, field))
    if checks.is_empty() { none } else { some(PlaceChecks { place: db.listing(place), checks }) }
  })
}

// How many details she could check a second time or has a question about, for the top of every
// screen.
export query count(user: User, db: State) -> Int {
  db.listed_places()
    .sum(place => fields_to_check(user, db, place).count(field => db.awaits(user, place, field)))
}

fn check_for(user: User, db: State, now: Moment, place: VisiblePlace, field: Field) -> Check? {
  claim if result is some(check) {
    check.field == field and is_hers(user, db, place.id, check)
  } else {
    db.asks(user.id, place.id, field, false)
  }

  if db.needs_check_from(user, place, field) { return Check { field, topic: :second_check } }
  if db.own_waiting(user, place, field) is some(value) {
    questions = db.questions_for(user, place, field)
    return Check { field, topic: :waiting, my_waiting: value, questions }
  }

  accepted = try db.accepted(place, field)
  if now - accepted.backed_at >= old_age { Check { field, topic: :getting_old } } else { none }
}

// Nobody is sent to check the hours of a shop that has gone, but a question needs no visit.
fn fields_to_check(user: User, db: State, place: VisiblePlace) -> List<Field> {
  has_gone = db.accepted(place, :status)?.value == closed_for_good
  Field.all.filter(field => {
    field is :status or not has_gone or not db.questions_for(user, place, field).is_empty()
  })
}

// It's a second check just if she should be asked for one, and any correction in it is her own, or
// one that she's to be asked about.
spec fn is_hers(user: User, db: State, place_id: Str, check: Check) -> Bool {
  db.asks(user.id, place_id, check.field, check.topic is :second_check)
    and (if check.my_waiting is some(value) { db.has_said(user.id, place_id, check.field, value) })
    and (if check.topic is :waiting {
      db.has_questions(user.id, place_id, check.field, check.questions)
    } else {
      check.questions.is_empty()
    })
}
