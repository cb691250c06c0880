// The reports on one detail, newest first.
import icons { Icon }
import locale
import ../../share/field { Field }
import ../../src/account
import ../../src/detail { Effect }
import ../../src/history { Entry }
import ../../src/keeping { ReportId }
import ../../src/places
import ./detail_row { DetailRow }
import ./layout { Layout }
import ./person { EmailAddress, Name }
import ./place_parts { FateBadge, Value }
import ./striking { StrikeButton, StrikeDialog, Target }

view HistoryScreen(id: Text, field: Field) at "/places/{id}/{field}" in Layout {
  live found = await Server.history.list(id, field)
  live place = await Server.places.one(id)
  live is_keeper = await Server.account.is_keeper()
  var striking: Target? = none

  <title>"History of the {field.noun} of {@place.title()}"</title>
  <a class="back" href="/places/{id}"><Icon name={icons.arrow_left}/>{@place.title()}</a>
  <h1>"History of the {field.noun}"</h1>
  <ul class="card details">
    <DetailRow field={field} accepted={@place.details.get(field)}/>
  </ul>
  if @found.sealed_count > 0 {
    <p class="aside">
      <Icon name={icons.lock}/>
      "{@found.sealed_count.with_noun("other report is", "other reports are")} sealed."
    </p>
  } else if @found.entries.is_empty() {
    <p class="empty">"Nobody has reported on this yet."</p>
  }
  <ol class="timeline">
    for entry in @found.entries {
      <EntryRow field={field} entry={entry}>
        if @is_keeper {
          report = ReportId { place_id: id, field, position: entry.position }
          target = Target {
            report,
            author: entry.author,
            value: entry.value,
            is_struck: entry.fate is :struck,
          }
          <StrikeButton target={target} on.choose={@striking = value}/>
        }
      </EntryRow>
    }
  </ol>
  if @striking is some(target) {
    <StrikeDialog target={target} on.close={@striking = none}/>
  }
}

view EntryRow(field: Field, entry: Entry, children: view()) {
  (icon, usual_verb) = match entry.effect {
    :opened => (icons.plus, "added the place with")
    :changed => (icons.check_check, "found the same, so this was accepted")
    :backed => (icons.check, "backed up")
    :proposed => (icons.pencil, "was the first to find")
    :unmatched => (icons.lock, "reported")
  }

  <li>
    <span class="dot" class.changed={entry.effect is :changed}><Icon name={icon}/></span>
    <div class="entry">
      <p>
        <b><Name name={entry.author}/></b>
        if entry.email is some(email) { " " <EmailAddress address={email}/> }
        " {if entry.is_taken_up { taken_up_verb(entry.effect) } else { usual_verb }} "
      </p>
      <p class="said" class.struck={entry.strike is not none}>
        <Value field={field} value={entry.value}/>
      </p>
      if entry.strike is some(note) {
        <p class="danger"><Name name={note.keeper}/>" struck this: {note.reason}"</p>
      }
      <p class="when muted"><FateBadge fate={entry.fate}/>" {locale.date_time(entry.at)}"</p>
    </div>
    children()
  </li>
}

table taken_up_verb(effect: Effect) -> Literal {
  :changed => "took up another's wording, so this was accepted"
  else     => "took up another's wording"
}
