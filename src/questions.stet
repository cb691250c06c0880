// A member is asked whether another neighbor's correction means the same as her own.
import calls
import server/backend { Tx, User }
import ../share/field { Field }
import ./state { Question, State }

// The caller's questions about each detail of one place, oldest first. A visitor has none.
export query at_place(
  user: User?,
  db: State,
  place_id: Text,
) -> Map<Field, List<Question>> by anyone {
  claim if succeeds and user is some(me) {
    every field: Field {
      db.has_questions(me.id, place_id, field, result.get(field) else [])
    }
  }

  claim if user is none { succeeds and result.is_empty() }

  var asked = Map<Field, List<Question>>()
  member = user else return asked
  place = db.place_to_read(member, place_id)
  for done, field in Field.all {
    invariant every it: Field {
      if Int(it) < done {
        db.has_questions(member.id, place_id, it, asked.get(it) else [])
      }
    }

    asked[field] = db.questions_for(member, place, field)
  }

  asked
}

// "Use this wording". It isn't tidied again, since hours that were saved unjoined would then no
// longer match.
export mutation take_up(user: User, edit db: State, edit tx: Tx, question: Question) {
  claim db.differs_only_in(old db, question.place_id, question.field)
  claim if succeeds {
    (old db).is_put_to(user.id, question)
      and db.has_added(
        old db,
        tx,
        question.place_id,
        question.field,
        question.other.value,
        is_taken_up: true,
      )
  } else {
    identical(db, old db)
  }

  // Visitors are then sent just the wording that she was shown.
  claim if succeeds and (old db).is_numbered() and db.is_numbered() and tx.user_id == user.id {
    db.has_value(question.place_id, question.field, question.other.value)
  }

  check_still_asked(user, db, question)
  db.add_report(tx, question.place_id, question.field, question.other.value, is_taken_up: true)
  prove if (old db).is_numbered() and db.is_numbered() and tx.user_id == user.id {
    db.has_value(question.place_id, question.field, question.other.value)
  } by {
    state.taking_up_changes_it(old db, db, tx, question)
  }
}

// "Not the same". The other author is still asked, and isn't told.
export mutation deny(user: User, edit db: State, question: Question) {
  claim db.has_same_directory(old db)
  claim if succeeds {
    (old db).is_put_to(user.id, question) and db.has_denied(question)
  }

  claim every other: Question {
    if other.own.position != question.own.position {
      db.has_denied(other) == (old db).has_denied(other)
    }
  }

  check_still_asked(user, db, question)
  db.add_denial(question)
}

// The refusal is the same whatever is wrong, so a made-up question can't be used to test a guess.
fn check_still_asked(user: User, db: State, question: Question) {
  claim if succeeds { db.is_put_to(user.id, question) }

  place = db.place_to_report_on(user, question.place_id)
  if not db.questions_for(user, place, question.field).has(question) {
    fail calls.invalid(
      "Something has changed, so you're no longer being asked about that wording. Nothing was saved."
    )
  }
}
