// One place, with each of its details.
import icons { Icon }
import widgets/dialog
import ../../share/field { Field }
import ../../share/listing { Listing }
import ../../src/account
import ../../src/keeping
import ../../src/places
import ../../src/questions
import ../../src/reports
import ./detail_row { DetailRow }
import ./layout { Layout }
import ./place_parts { ClosedBadge, KindIcon, kind_of }
import ./receipt { ReceiptNotice }
import ./reporting { ReportButtons, ReportDialog, Subject }
import ./sign_in { SignInButton }

// What people come for is first.
const fields: List<Field> = [:phone, :address, :hours, :website, :entrance, :status, :title, :kind]

view PlaceScreen(id: Text) at "/places/{id}" in Layout {
  live place = await Server.places.one(id)
  live me = await Server.account.me()
  live my_waiting = await Server.reports.my_waiting(id)
  live asked = await Server.questions.at_place(id)
  var correcting: Subject? = none

  <title>{@place.title()}</title>
  <a class="back" href="/"><Icon name={icons.arrow_left}/>"All places"</a>
  <header class="place-heading">
    <KindIcon kind={kind_of(@place)}/>
    <hgroup>
      <h1>{@place.title()}</h1>
      <p>"{kind_of(@place).label} " <ClosedBadge place={@place}/></p>
    </hgroup>
  </header>
  if @place.is_hidden { <HiddenNotice id={id}/> }
  <ReceiptNotice place_id={id} my_waiting={@my_waiting} asked={@asked}/>
  <ul class="card details">
    for field in fields {
      <DetailRow
        field={field}
        accepted={@place.details.get(field)}
        my_waiting={@my_waiting.get(field)}
        questions={@asked.get(field) else []}
      >
        if @me is not none and not @place.is_hidden {
          <ReportButtons subject={Subject(@place, field)} on.correct={@correcting = value}/>
        }
        if @me is not none {
          <a
            class="button small ghost"
            href="/places/{id}/{field.name}"
            aria-label="History of the {field.noun}"
          >
            <Icon name={icons.history}/><span class="wide-only">"History"</span>
          </a>
        }
      </DetailRow>
    }
  </ul>
  if @me is none {
    <div>
      "Found something different? " <SignInButton class="link">"Join to report it"</SignInButton>
    </div>
  }
  if @me?.is_keeper == true and not @place.is_hidden { <HideButton place={@place}/> }
  if @correcting is some(subject) {
    <ReportDialog subject={subject} on.close={@correcting = none}/>
  }
}

view HideButton(place: Listing) {
  fn hide() {
    detail = "Only keepers will see it. Its reports are kept, and you can list it again."
    if await dialog.confirm(
      "Hide {place.title()}?",
      detail: detail,
      accept: "Hide it",
      is_destructive: true,
    ) {
      await Server.keeping.set_hidden(place.id, true)
    }
  }

  <p class="muted">
    "A duplicate, or not a real place? "
    <button class="link" on.click={await hide()}>"Hide this place"</button>
  </p>
}

view HiddenNotice(id: Text) {
  <div class="alert warning row">
    <p>"This place is hidden, so only keepers can see it."</p>
    <button class="end" on.click={await Server.keeping.set_hidden(id, false)}>
      "List it again"
    </button>
  </div>
}
