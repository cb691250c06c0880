// How a keeper strikes a report, or restores one.
import calls
import widgets/dialog
import ../../src/keeping { Preview, ReportId }
import ./layout { Input }
import ./person { Name }
import ./place_parts { Value }

pub data Target { report: ReportId, author: Text, value: Text, is_struck: Bool }

fn Target.verb(self) -> Literal {
  if @is_struck { "Restore" } else { "Strike" }
}

pub view StrikeButton(target: Target, on.choose: Target) {
  <button
    class="small"
    aria-label="{target.verb()} {target.author}'s {target.value}"
    on.click={on.choose(target)}
  >
    {target.verb()}
  </button>
}

pub view StrikeDialog(target: Target, on.close) {
  live preview = Server.keeping.preview(target.report)

  <dialog.AlertDialog aria-label="{target.verb()} this report?" on.close={on.close()}>
    <div class="stack">
      <h2>"{target.verb()} this report?"</h2>
      <div class="quoted">
        <small class="muted">
          <Name name={target.author}/>" gave the {target.report.field.noun} as"
        </small>
        <p><Value field={target.report.field} value={target.value}/></p>
      </div>
      if @preview is some(preview) {
        if preview.is_struck == target.is_struck {
          <DecisionForm preview={preview} on.close={on.close()}/>
        } else {
          <p role="status">"That has just been done."</p>
          <button on.click={on.close()}>"Close"</button>
        }
      } else {
        <button on.click={on.close()}>"Cancel"</button>
      }
    </div>
  </dialog.AlertDialog>
}

view DecisionForm(preview: Preview, on.close) {
  live decision = calls.deciding_on(preview)

  <form
    on.submit={
      if preview.is_struck {
        await Server.keeping.restore(@decision.seen)
      } else {
        await Server.keeping.strike(@decision.seen, form)
      }

      await on.close()
    }
  >
    <p class="alert" class.warning={preview.value_after != preview.value_now}>
      {consequence(preview)}
    </p>
    if not preview.is_struck {
      <Input label="Reason, which its author can read" name="reason" autocomplete="off" autofocus/>
    }
    <footer>
      if preview.is_struck {
        <button class="primary">"Restore it"</button>
      } else {
        <button class="danger">"Strike it"</button>
      }
      <button type="button" on.click={on.close()}>"Cancel"</button>
    </footer>
  </form>
}

fn consequence(preview: Preview) -> Text {
  noun = preview.report.field.noun
  if preview.value_after == preview.value_now { return "The {noun} in the directory won't change." }
  value = preview.value_after else return "The {noun} will be blank until two neighbors agree."
  "The {noun} will change to “{value}”."
}
