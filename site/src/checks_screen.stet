// The details that a member could check, by place, so that one visit or call settles several.
import locale
import widgets/tabs
import ../../share/listing { Listing }
import ../../src/checks { Check, PlaceChecks, Topic }
import ./detail_row { DetailRow }
import ./layout { Layout }
import ./place_parts { KindIcon, kind_of }
import ./reporting { ReportButtons, ReportDialog, Subject }

table label_of(topic: Topic) -> Str {
  :second_check => "Second checks"
  :getting_old  => "Getting old"
  :waiting      => "Yours"
}

table explanation(topic: Topic, is_empty: Bool) -> Str {
  :second_check | false => "So that your check is really your own, you're only shown what someone else found once you've reported something close to it, or a keeper has paired the two."
  :second_check | true  => "Nothing needs a second check from you."
  :getting_old  | false => "Nobody has backed these up for six months."
  :getting_old  | true  => "Nothing else has gone six months without a check."
  :waiting      | false => "Your corrections, which are waiting for another neighbor to find the same."
  :waiting      | true  => "You have no corrections waiting."
}

// Drawing every card of a large directory takes seconds.
const places_per_step = 20

type PlaceCount = Int where it >= 1

// The address says how many places are shown, so that Back returns to the one that she left.
view ChecksScreen(
  edit topic: Topic = :second_check,
  edit show: PlaceCount = places_per_step,
) at "/checks" in Layout {
  live everything = await Server.checks.list()
  live groups = about(@topic, @everything)
  var correcting: Subject? = none

  <title>"To check"</title>
  <hgroup>
    <h1>"To check"</h1>
    <p>"Passing one of these, or have a minute to call? Tell your neighbors what you find."</p>
  </hgroup>
  <tabs.Tabs
    id="topics"
    aria-label="Lists"
    items={Topic.all}
    selected={@topic}
    on.select={
      if value != @topic { @show = places_per_step }
      @topic = value
    }
  >
    view label(item) {
      "{label_of(item)} "
      <span class="badge">"{about(item, @everything).sum(group => group.checks.size)}"</span>
    }
  </tabs.Tabs>
  <tabs.Panel id="topics" class="stack">
    <p class={if @groups.is_empty() { "empty" } else { "muted" }}>
      {explanation(@topic, @groups.is_empty())}
    </p>
    <PlaceList key={@topic} groups={@groups} show={edit @show} on.correct={@correcting = value}/>
  </tabs.Panel>

  // This is outside the list, so that it stays open if someone else's report removes its row.
  if @correcting is some(subject) {
    <ReportDialog subject={subject} on.close={@correcting = none}/>
  }
}

// A correction of hers that has a question is under Second checks as well as Yours.
fn about(topic: Topic, groups: [PlaceChecks]) -> List<PlaceChecks> {
  groups
    .map(group => PlaceChecks {
      place: group.place,
      checks: group.checks.filter(it => {
        it.topic == topic or (topic is :second_check and not it.questions.is_empty())
      }),
    })
    .filter(group => not group.checks.is_empty())
}

view PlaceList(groups: [PlaceChecks], edit show: PlaceCount, on.correct: Subject) {
  // A card that she has used keeps its spot and stays shown, whatever she or anyone else reports.
  var held = Map<Text, Spot>()  // by place id
  live listed = urgent_first(groups, @held)
  live last_held = @listed.find_last_where(group => @held.has(group.place.id)) else 0
  live shown = @listed[..min(max(@show, @last_held + 1), @listed.size)]
  live more = @listed.size - @shown.size

  fn hold(group: PlaceChecks) {
    if not @held.has(group.place.id) { @held[group.place.id] = spot_of(group) }
  }

  fn show_more() {
    if @listed.get(@shown.size) is some(next) { Window.focus("place-{next.place.id}") }
    @show = @shown.size + places_per_step
  }

  for group in @shown key group.place.id {
    <PlaceGroup group={group} on.use={hold(group)} on.correct={on.correct(value)}/>
  }
  if @more > 0 {
    <div class="row">
      <p class="muted">
        {
          if @more == 1 {
            "There is 1 more place."
          } else {
            "There are {@more.with_commas()} more places."
          }
        }
      </p>
      <button on.click={show_more()}>"Show {min(@more, places_per_step)} more"</button>
    </div>
  }
}

// What a card is sorted by.
data Spot { rank: Int, title: Text }

// Sorts the details in each card, and then the cards by their first.
fn urgent_first(take groups: List<PlaceChecks>, held: Map<Text, Spot>) -> List<PlaceChecks> {
  for edit group in groups { group.checks.sort_by(check => rank(group.place, check)) }
  locale.sort_by(edit groups, group => (held.get(group.place.id) else spot_of(group)).title)
  groups.sorted_by(group => (held.get(group.place.id) else spot_of(group)).rank)
}

fn spot_of(group: PlaceChecks) -> Spot {
  Spot { rank: rank(group.place, group.checks[0]), title: group.place.title() }
}

fn rank(place: Listing, check: Check) -> Int {
  if not check.questions.is_empty() { return 0 }
  if place.details.get(check.field)?.mark == :in_doubt { 1 } else { 2 }
}

view PlaceGroup(group: PlaceChecks, on.use, on.correct: Subject) {
  live place = group.place

  <article class="card details" on.click={on.use()}>
    <header>
      <KindIcon kind={kind_of(@place)}/>
      <div>
        <h2><a id="place-{@place.id}" href="/places/{@place.id}">{@place.title()}</a></h2>
        <p class="muted">{@place.value(:address) else ""}</p>
      </div>
    </header>
    <ul>
      for item in group.checks {
        <DetailRow
          field={item.field}
          accepted={@place.details.get(item.field)}
          my_waiting={item.my_waiting}
          questions={item.questions}
          if_blank="Reported, but not matched yet"
        >
          <ReportButtons subject={Subject(@place, item.field)} on.correct={on.correct(value)}/>
        </DetailRow>
      }
    </ul>
  </article>
}
