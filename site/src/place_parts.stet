// The small pieces that show a place or one of its values, on any screen.
import icons { Icon }
import locale
import ../../share/field { Field, Kind, in_business }
import ../../share/hours
import ../../share/listing { Listing, Mark }
import ../../src/detail { Fate }

pub fn kind_of(place: Listing) -> Kind { Kind.with_label(place.value(:kind) else "") else :other }

pub view KindIcon(kind: Kind) {
  icon = match kind {
    :food => icons.coffee
    :groceries => icons.shopping_basket
    :health => icons.stethoscope
    :beauty => icons.scissors
    :repairs => icons.wrench
    :shops => icons.store
    :community => icons.library
    :other => icons.briefcase
  }

  <span class="kind-icon {kind.name}"><Icon name={icon}/></span>
}

pub view FieldIcon(field: Field) {
  icon = match field {
    :title => icons.signpost
    :kind => icons.tag
    :address => icons.map_pin
    :phone => icons.phone
    :hours => icons.clock
    :website => icons.globe
    :entrance => icons.accessibility
    :status => icons.door_open
  }

  <Icon name={icon}/>
}

pub view MarkBadge(mark: Mark) {
  match mark {
    :twice_checked => <span class="badge success">
      <Icon name={icons.check_check}/>"Twice checked"
    </span>
    :unconfirmed => <span class="badge"><Icon name={icons.check}/>"Checked once"</span>
    :in_doubt => <span class="badge warning"><Icon name={icons.triangle_alert}/>"In doubt"</span>
  }
}

pub table fate_label(fate: Fate) -> Str {
  :backing  => "Backs it"
  :waiting  => "Waiting"
  :replaced => "Superseded"
  :outdated => "Out of date"
  :struck   => "Struck"
}

table fate_meaning(fate: Fate) -> Str {
  :backing  => "It agrees with the accepted value."
  :waiting  => "It needs a second neighbor to find the same."
  :replaced => "Its author has reported again, and only the latest counts."
  :outdated => "A value has been accepted since."
  :struck   => "A keeper found it mistaken, so it doesn't count."
}

pub view FateBadge(fate: Fate) {
  <span
    class="badge"
    class.success={fate is :backing}
    class.warning={fate is :waiting}
    class.danger={fate is :struck}
    data-tip={fate_meaning(fate)}
    tabindex="0"
  >
    {fate_label(fate)}
  </span>
}

pub view ClosedBadge(place: Listing) {
  if place.value(:status) is some(status) and status != in_business {
    <span class="badge danger">{status}</span>
  }
}

// A value as people read it. Hours get a line for each run of days, by the reader's own clock.
pub view Value(field: Field, value: Str) {
  if field is :hours and hours.read_runs(value) is some(runs) {
    <span class="hours">
      for run in runs key run.first {
        <span class="days">"{run.days_text()} "</span>
        <span class="spans">
          for i, span in run.spans key i { <span>"{span_text(span)} "</span> }
        </span>
      }
    </span>
  } else {
    {value}
  }
}

fn span_text(span: hours.Span) -> Text {
  if span.opens == span.closes and span.opens.hour == 0 and span.opens.minute == 0 {
    return "24 hours"
  }

  "{locale.time(span.opens)}–{locale.time(span.closes)}"
}

// The same, but a phone number can be called, and a website opened.
pub view LinkedValue(field: Field, value: Str) {
  if link_for(field, value) is some(href) {
    <a href={href} rel="nofollow noreferrer">{value}</a>
  } else {
    <Value field={field} value={value}/>
  }
}

fn link_for(field: Field, value: Str) -> Href? {
  if field.absent == value { return none }
  match field {
    :phone => Href.tel(value)
    :website if value.starts_with("http://") => safe_href(value)
    :website => safe_href("https://{value}")
    else => none
  }
}
