// One detail of a place: its value, its mark and its date.
import icons { Icon }
import locale
import ../../share/field { Field }
import ../../share/listing { Accepted }
import ../../src/state { Question }
import ./asking { QuestionList }
import ./place_parts { FieldIcon, LinkedValue, MarkBadge, Value }

// The children are its buttons.
pub view DetailRow(
  field: Field,
  accepted: Accepted?,
  my_waiting: Text? = none,
  questions: [Question] = [],
  if_blank: Str = "Not known yet",
  children: view(),
) {
  <li class="detail" data-field={field.name} class.doubted={accepted?.mark == :in_doubt}>
    <p class="label"><FieldIcon field={field}/>{field.label}</p>
    <div>
      if accepted is some(it) {
        <p class="value"><LinkedValue field={field} value={it.value}/></p>
        <p class="standing">
          <MarkBadge mark={it.mark}/>
          <span>" Last backed up {locale.moment_date(it.backed_at)}"</span>
        </p>
      } else {
        <p class="value muted">{if_blank}</p>
      }
      if my_waiting is some(value) {
        <p class="aside mine">
          <Icon name={icons.hourglass}/>
          <span>
            "Waiting for a second neighbor. You found: " <b><Value field={field} value={value}/></b>
          </span>
        </p>
      }
    </div>
    <div class="buttons">children()</div>
    if not questions.is_empty() { <div class="asked"><QuestionList asked={questions}/></div> }
  </li>
}
