// A member is asked whether another neighbor's correction means the same as her own.
import server/backend { User }
import ../share/field { Field }
import ./state { Question, State }

// The caller's questions about each detail of one place, oldest first. A visitor has none.
export query at_place(
  user: User?,
  db: State,
  place_id: Text,
) -> Map<Field, List<Question>> by anyone {
  claim if succeeds and user is some(me) {
    every field: Field {
      db.has_questions(me.id, place_id, field, result.get(field) else [])
    }
  }

  claim if user is none { succeeds and result.is_empty() }

  var asked = Map<Field, List<Question>>()
  member = user else return asked
  place = db.place_to_read(member, place_id)
  for field in Field.all { asked[field] = db.questions_for(member, place, field) }
  asked
}
