// The buttons and the dialog with which a member says what she found.
import calls
import icons { Icon }
import widgets/dialog
import widgets/toasts
import ../../share/field { Field }
import ../../share/listing { Listing }
import ../../src/questions
import ../../src/reports { Outcome, ShownValue }
import ./asking { QuestionDialog }
import ./place_parts { Value }
import ./value_input { ValueInput }

// The detail that a report is about. `current` is its accepted value.
pub data Subject { place_id: Text, title: Text, field: Field, current: Text? }

pub fn Subject.new(place: Listing, field: Field) -> Subject {
  Subject { place_id: place.id, title: place.title(), field, current: place.value(field) }
}

fn Subject.described(self) -> Text { "{@field.noun} of {@title}" }

pub view ReportButtons(subject: Subject, on.correct: Subject) {
  live verb = if subject.current is none { "Fill it in" } else { "Correct it" }

  if subject.current is some(current) { <ConfirmButton subject={subject} current={current}/> }
  <button class="small" aria-label="{@verb}: {subject.described()}" on.click={on.correct(subject)}>
    <Icon name={icons.pencil}/>{@verb}
  </button>
}

view ConfirmButton(subject: Subject, current: Text) {
  live decision = calls.deciding_on(ShownValue {
    place_id: subject.place_id,
    field: subject.field,
    value: current,
  })

  <button
    class="small still-right"
    aria-label="Still right: {subject.described()}"
    on.click={
      await Server.reports.confirm(@decision.seen)
      thank(:backed)
    }
  >
    <Icon name={icons.check}/>"Still right"
  </button>
}

// Takes her report, and then puts any question that it raises.
pub view ReportDialog(subject: Subject, on.close) {
  live at_place = Server.questions.at_place(subject.place_id)
  live asked = @at_place?.get(subject.field) else []
  var is_asking = false

  fn follow_up(outcome: Outcome) {
    if outcome is not :waiting or @asked.is_empty() {
      thank(outcome)
      on.close()
    } else {
      @is_asking = true
    }
  }

  if @is_asking {
    <QuestionDialog
      title={subject.title}
      asked={@asked}
      on.answer={if @asked.is_empty() { on.close() }}
      on.close={on.close()}
    />
  } else {
    <ReportForm subject={subject} on.send={follow_up(value)} on.close={on.close()}/>
  }
}

view ReportForm(subject: Subject, on.send: Outcome, on.close) {
  <dialog.AlertDialog aria-label="What did you find?" on.close={on.close()}>
    // allow(unchecked-edit): A report is added beside the others, and overwrites nothing.
    <form
      key={"{subject.place_id} {subject.field.name}"}
      on.submit={
        outcome = await Server.reports.add(subject.place_id, subject.field, form)
        await on.send(outcome)
      }
    >
      <hgroup><h2>"What did you find?"</h2><p>{subject.title}</p></hgroup>
      if subject.current is some(current) {
        <div class="quoted">
          <small class="muted">"The directory says"</small>
          <p><Value field={subject.field} value={current}/></p>
        </div>
      }
      <ValueInput field={subject.field} name="value" current={subject.current}/>
      <SealedNote what="this"/>
      <footer>
        <button class="primary">"Send report"</button>
        <button type="button" on.click={on.close()}>"Cancel"</button>
      </footer>
    </form>
  </dialog.AlertDialog>
}

// Says who may read a correction, wherever she can send one.
pub view SealedNote(what: Str) {
  <p class="aside">
    <Icon name={icons.lock}/>
    "Until another neighbor finds the same thing, only you and the keepers will see {what}, with one exception. A neighbor whose own correction is close to it, or is paired with it by a keeper, is shown your wording without your name."
  </p>
}

fn thank(outcome: Outcome) { toasts.show(thanks(outcome), kind: :success) }

table thanks(outcome: Outcome) -> Str {
  :backed  => "Thank you. You've backed up what the directory says."
  :waiting => "Thank you. It will change when another neighbor finds the same."
  :changed => "Another neighbor found the same, so the directory has changed."
}
