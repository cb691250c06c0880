// One place, with each of its details.
import icons { Icon }
import ../../share/field { Field }
import ../../src/account
import ../../src/places
import ../../src/reports
import ./detail_row { DetailRow }
import ./layout { Layout }
import ./place_parts { ClosedBadge, KindIcon, kind_of }
import ./reporting { ReportButtons, ReportDialog, Subject }
import ./sign_in { SignInButton }

// What people come for is first.
const fields: List<Field> = [:phone, :address, :hours, :website, :entrance, :status, :title, :kind]

view PlaceScreen(id: Text) at "/places/{id}" in Layout {
  live place = await Server.places.one(id)
  live me = await Server.account.me()
  live my_waiting = await Server.reports.my_waiting(id)
  var correcting: Subject? = none

  <title>{@place.title()}</title>
  <a class="back" href="/"><Icon name={icons.arrow_left}/>"All places"</a>
  <header class="place-heading">
    <KindIcon kind={kind_of(@place)}/>
    <hgroup>
      <h1>{@place.title()}</h1>
      <p>"{kind_of(@place).label} " <ClosedBadge place={@place}/></p>
    </hgroup>
  </header>
  <ul class="card details">
    for field in fields {
      <DetailRow
        field={field}
        accepted={@place.details.get(field)}
        my_waiting={@my_waiting.get(field)}
      >
        if @me is not none and not @place.is_hidden {
          <ReportButtons subject={Subject(@place, field)} on.correct={@correcting = value}/>
        }
        if @me is not none {
          <a
            class="button small ghost"
            href="/places/{id}/{field.name}"
            aria-label="History of the {field.noun}"
          >
            <Icon name={icons.history}/><span class="wide-only">"History"</span>
          </a>
        }
      </DetailRow>
    }
  </ul>
  if @me is none {
    <div>
      "Found something different? " <SignInButton class="link">"Join to report it"</SignInButton>
    </div>
  }
  if @correcting is some(subject) {
    <ReportDialog subject={subject} on.close={@correcting = none}/>
  }
}
