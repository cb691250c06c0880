// The first screen, where anyone can search the directory.
import icons { Icon }
import locale
import text_search
import unicode
import ../../share/field { Field, Kind, closed_for_good, step_free }
import ../../share/listing { Accepted, Listing }
import ../../src/places
import ./layout { Layout }
import ./place_parts { ClosedBadge, FieldIcon, KindIcon, LinkedValue, MarkBadge, kind_of }

view DirectoryScreen(edit search: Text = "", edit kind: Kind? = none) at "/" in Layout {
  live listings = await Server.places.list()
  live found = in_order(@listings).filter(place => {
    (@kind is none or @kind == kind_of(place)) and matches(place, @search)
  })

  <div class="hero">
    <div class="stack">
      <h1>"The Twice Checked Directory"</h1>
      <p>
        "Local shops and services, kept by your neighbors. Nothing changes until two of them find the same thing."
      </p>
      <input
        type="search"
        aria-label="Search"
        placeholder="Search by name, street or number"
        value={edit @search}
      />
    </div>
    <Legend/>
  </div>
  if @listings.is_empty() {
    <div class="empty">
      <h2>"Nothing is listed yet"</h2>
      <p>"Start with a shop that you know well."</p>
      <a class="button primary" href="/add">"Add the first place"</a>
    </div>
  } else {
    <KindFilter listings={@listings} chosen={edit @kind}/>
    if @found.is_empty() { <p class="empty">"No place matches that."</p> }
    <ul class="places">
      for place in @found { <PlaceCard place={place}/> }
    </ul>
  }
}

// By name, with the places that have gone at the end.
fn in_order(take listings: List<Listing>) -> List<Listing> {
  locale.sort_by(edit listings, place => place.title())
  listings.sorted_by(place => place.value(:status) == closed_for_good)
}

fn matches(place: Listing, search: Str) -> Bool {
  if asks_for_step_free(search) and place.value(:entrance) != step_free { return false }
  words =
    [Field.title, :kind, :address, :website, :entrance].filter_map(field => searched(place, field))
  text = "{words.join(" ")} {(searched(place, :phone) else "").replace(" ", "")}"
  search_words(search).all(word => text_search.contains(text, word))
}

// It takes whole words, so that Doorstep Freezers can still be found by its name.
fn asks_for_step_free(search: Str) -> Bool {
  var spaced = ""
  for char in text_search.fold(search).chars {
    spaced.push_char(if char is 'a'..='z' | '0'..='9' { char } else { ' ' })
  }

  " {spaced.words().list().join(" ")} ".contains(" step free ")
}

// "No phone" and the like say what a place lacks, so a search mustn't find it by them.
fn searched(place: Listing, field: Field) -> Text? {
  value = try place.value(field)
  if field.absent == value { none } else { value }
}

// Leaves out whatever a number or a website may have been saved without.
fn search_words(search: Str) -> List<Text> {
  bare = search.lower_ascii().replace("https://", " ").replace("http://", " ")
  var spaced = ""
  for char in bare.replace("( ", "(").replace(" )", ")").replace("(0)", " ").chars {
    is_gap = char is '.' | '(' | ')' | '/'
      or unicode.category(char) is :dash_punctuation | :space_separator | :format
    spaced.push_char(if is_gap { ' ' } else { char })
  }

  spaced.words().map(word => Text(word))
}

view Legend() {
  <dl class="legend">
    <dt><MarkBadge mark={:twice_checked}/></dt>
    <dd>"Two or more neighbors found this."</dd>
    <dt><MarkBadge mark={:unconfirmed}/></dt>
    <dd>"It's one neighbor's word so far."</dd>
    <dt><MarkBadge mark={:in_doubt}/></dt>
    <dd>"Someone found something different."</dd>
  </dl>
}

view KindFilter(listings: [Listing], edit chosen: Kind?) {
  <div class="kinds" role="group" aria-label="Kind of place">
    <button aria-pressed={@chosen is none} on.click={@chosen = none}>
      "All " <small>"{listings.size}"</small>
    </button>
    for kind in Kind.all {
      count = listings.count(place => kind_of(place) == kind)
      if count > 0 {
        <button aria-pressed={@chosen == kind} on.click={@chosen = kind}>
          "{kind.label} " <small>"{count}"</small>
        </button>
      }
    }
  </div>
}

const card_fields: List<Field> = [:phone, :address]

view PlaceCard(place: Listing) {
  live other_doubts = Field.all.filter(field => {
    not card_fields.has(field) and place.details.get(field)?.mark == :in_doubt
  })

  <li class="card">
    <header>
      <KindIcon kind={kind_of(place)}/>
      <div>
        <h2><a href="/places/{place.id}">{place.title()}</a></h2>
        <p class="muted">"{kind_of(place).label} " <ClosedBadge place={place}/></p>
      </div>
    </header>
    for field in card_fields {
      if place.details.get(field) is some(accepted) {
        <CardLine field={field} accepted={accepted}/>
      }
    }
    if not @other_doubts.is_empty() {
      <p class="doubts warning">
        <Icon name={icons.triangle_alert}/>
        "In doubt: {@other_doubts.map(field => Text(field.noun)).join(", ")}"
      </p>
    }
  </li>
}

view CardLine(field: Field, accepted: Accepted) {
  <div class="line">
    <FieldIcon field={field}/>
    <p><LinkedValue field={field} value={accepted.value}/></p>
    <small class="muted">
      <MarkBadge mark={accepted.mark}/>
      <span>" Backed up {locale.moment_date(accepted.backed_at)}"</span>
    </small>
  </div>
}
