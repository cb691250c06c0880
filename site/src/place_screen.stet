// One place, with each of its details.
import icons { Icon }
import ../../share/field { Field }
import ../../src/places
import ./detail_row { DetailRow }
import ./layout { Layout }
import ./place_parts { ClosedBadge, KindIcon, kind_of }

// What people come for is first.
const fields: List<Field> = [:phone, :address, :hours, :website, :entrance, :status, :title, :kind]

view PlaceScreen(id: Text) at "/places/{id}" in Layout {
  live place = await Server.places.one(id)

  <title>{@place.title()}</title>
  <a class="back" href="/"><Icon name={icons.arrow_left}/>"All places"</a>
  <header class="place-heading">
    <KindIcon kind={kind_of(@place)}/>
    <hgroup>
      <h1>{@place.title()}</h1>
      <p>"{kind_of(@place).label} " <ClosedBadge place={@place}/></p>
    </hgroup>
  </header>
  <ul class="card details">
    for field in fields {
      <DetailRow field={field} accepted={@place.details.get(field)}/>
    }
  </ul>
}
