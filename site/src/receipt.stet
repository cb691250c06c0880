// Tells a member what became of each detail that she has just added to a listed place.
import ../../share/field { Field }
import ../../src/reports { Outcome }
import ../../src/state { Question }

data Receipt { place_id: Text, outcomes: Map<Field, Outcome> }

// This carries it from her form to the place's page.
var unread: Receipt? = none

pub fn keep(place_id: Text, outcomes: Map<Field, Outcome>) {
  @unread = Receipt { place_id, outcomes }
}

// It stays until she leaves the page, since a toast would go before she had read it all.
pub view ReceiptNotice(
  place_id: Str,
  my_waiting: Map<Field, Text>,
  asked: Map<Field, List<Question>>,
) {
  var receipt = @unread

  task forget { @unread = none }

  if @receipt is some(it) and it.place_id == place_id {
    <div class="alert success receipt" role="status">
      <p><b>"Your details are in."</b></p>
      for line in lines(it.outcomes, my_waiting, asked) { <p>{line}</p> }
    </div>
  }
}

fn lines(
  outcomes: Map<Field, Outcome>,
  my_waiting: Map<Field, Text>,
  asked: Map<Field, List<Question>>,
) -> List<Text> {
  backed = Field.all.filter(it => outcomes.get(it) == :backed)
  changed = Field.all.filter(it => outcomes.get(it) == :changed)
  waiting = Field.all.filter(it => outcomes.get(it) == :waiting and my_waiting.has(it))

  // One can stop waiting while she reads this, as when she answers a question about it.
  settled = Field.all.filter(it => outcomes.get(it) == :waiting and not my_waiting.has(it))
  questioned = waiting.filter(it => asked.get(it)?.is_empty() == false)
  [
    nouns(backed).map(it => "You backed up the {it}."),
    nouns(changed).map(it => {
      "The {it} {verb(changed, "has", "have")} changed, since another neighbor found the same."
    }),
    nouns(waiting).map(it => {
      "The {it} that you gave {verb(waiting, "is", "are")} waiting for a second neighbor."
    }),
    nouns(settled)
      .map(it => "The {it} that you gave {verb(settled, "is", "are")} no longer waiting."),
    nouns(questioned).map(it => "You're asked about the {it} below."),
  ].filter_map(line => line)
}

// As in "name, kind and address".
fn nouns(fields: [Field]) -> Text? {
  last = try fields.last()
  others = fields[..fields.size - 1].map(it => Text(it.noun))
  if others.is_empty() { Text(last.noun) } else { "{others.join(", ")} and {last.noun}" }
}

fn verb(fields: [Field], singular: Literal, plural: Literal) -> Literal {
  if fields.size > 1 or fields.has(:hours) { plural } else { singular }
}
