// A member says what she found for one detail.
import calls { Seen }
import server/backend { Tx, User }
import ../share/field { Field }
import ./state { State, VisiblePlace }
import ./values { tidy }

// What a report did to the accepted value.
pub type Outcome = backed | waiting | changed

// A report says what its author found, so it stands even if her screen was out of date.
export mutation add(
  user: User,
  edit db: State,
  edit tx: Tx,
  place_id: Text,
  field: Field,
  value: Text,
) -> Outcome {
  claim db.differs_only_in(old db, place_id, field)
  claim if succeeds {
    db.has_added(old db, tx, place_id, field, tidy(field, value), is_taken_up: false)
  }

  place = db.place_to_report_on(user, place_id)
  (found, before) = (tidy(field, value), db.accepted(place, field)?.value)
  db.add_report(tx, place.id, field, found)
  outcome(user, db, place, field, before)
}

// Judges the report that she has just made. `before` is the value that was accepted until then.
pub fn outcome(user: User, db: State, place: VisiblePlace, field: Field, before: Text?) -> Outcome {
  if db.accepted(place, field)?.value != before { return :changed }
  if db.own_waiting(user, place, field) is none { :backed } else { :waiting }
}

pub data ShownValue { place_id: Text, field: Field, value: Text }

// "Still right" is about the value on her screen. If that has just been replaced, one tap would put
// the new value in doubt, so she's asked to look again.
export mutation confirm(user: User, edit db: State, edit tx: Tx, seen: Seen<ShownValue>) {
  claim db.differs_only_in(old db, seen.value.place_id, seen.value.field)
  claim if succeeds {
    db.has_added(
      old db,
      tx,
      seen.value.place_id,
      seen.value.field,
      seen.value.value,
      is_taken_up: false,
    )
  }

  (place, field) = (db.place_to_report_on(user, seen.value.place_id), seen.value.field)
  accepted = db.accepted(place, field) else fail calls.invalid("There's no value to confirm now.")
  seen.check_unchanged(ShownValue { place_id: place.id, field, value: accepted.value })
  db.add_report(tx, place.id, field, accepted.value)
}

// The caller's corrections to one place that are waiting for a second person.
export query my_waiting(user: User?, db: State, place_id: Text) -> Map<Field, Text> by anyone {
  claim if succeeds {
    every field, value in result {
      user is some(me) and db.has_said(me.id, place_id, field, value)
    }
  }

  var waiting = Map<Field, Text>()
  member = user else return waiting
  place = db.place_to_read(member, place_id)
  for field in Field.all {
    if db.own_waiting(member, place, field) is some(value) { waiting[field] = value }
  }

  waiting
}
