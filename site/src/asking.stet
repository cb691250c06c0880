// Asks a member whether another neighbor's correction means the same as her own.
import widgets/dialog
import widgets/toasts
import ../../src/questions
import ../../src/state { Question }
import ./place_parts { Value }

// Her questions about one detail.
pub view QuestionList(asked: [Question], on.answer) {
  <div class="questions">
    for question in asked key "{question.own.position} {question.other.position}" {
      <QuestionBox question={question} on.answer={on.answer()}/>
    }
  </div>
}

view QuestionBox(question: Question, on.answer) {
  <div class="question">
    <p><b>"Do you and another neighbor mean the same {question.field.noun}?"</b></p>
    <div class="wordings">
      <div class="quoted">
        <small class="muted">"You wrote "</small>
        <p><Value field={question.field} value={question.own.value}/></p>
      </div>
      <div class="quoted">
        <small class="muted">"The other neighbor wrote "</small>
        <p><Value field={question.field} value={question.other.value}/></p>
      </div>
    </div>
    <small class="muted">
      "If you use the other wording, the directory changes at once, and its history says that you took it up."
    </small>
    <div class="answers">
      <button
        class="primary"
        aria-label="Use this wording: {question.other.value}"
        on.click={
          await Server.questions.take_up(question)
          toasts.show("You both found the same, so the directory has changed.", kind: :success)
          await on.answer()
        }
      >
        "Use this wording"
      </button>
      <button
        aria-label="Not the same: {question.other.value}"
        on.click={
          await Server.questions.deny(question)
          toasts.show("You won't be asked about that one again. Yours is still waiting.")
          await on.answer()
        }
      >
        "Not the same"
      </button>
    </div>
  </div>
}

// This follows a report that has raised a question.
pub view QuestionDialog(title: Str, asked: [Question], on.answer, on.close) {
  <dialog.AlertDialog aria-label="Your report is in" on.close={on.close()}>
    <div class="stack">
      // The focus starts here, so that the Enter which sent the report can't answer as well.
      <hgroup><h2 tabindex="-1" autofocus>"Your report is in"</h2><p>{title}</p></hgroup>
      if asked.is_empty() {
        <p role="status">"There's no question for you now."</p>
      } else {
        <QuestionList asked={asked} on.answer={on.answer()}/>
      }
      <button on.click={on.close()}>
        {if asked.is_empty() { "Close" } else { "Decide later" }}
      </button>
    </div>
  </dialog.AlertDialog>
}
