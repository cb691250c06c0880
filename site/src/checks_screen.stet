// The details that a member could check, by place, so that one visit or call settles several.
import locale
import widgets/tabs
import ../../share/listing { Listing }
import ../../src/checks { Check, PlaceChecks, Topic }
import ./detail_row { DetailRow }
import ./layout { Layout }
import ./place_parts { KindIcon, kind_of }
import ./reporting { ReportButtons, ReportDialog, Subject }

table label_of(topic: Topic) -> Str {
  :second_check => "Second checks"
  :getting_old  => "Getting old"
  :waiting      => "Yours"
}

table explanation(topic: Topic, is_empty: Bool) -> Str {
  :second_check | false => "So that your check is really your own, you're only shown what someone else found once you've reported something close to it, or a keeper has paired the two."
  :second_check | true  => "Nothing needs a second check from you."
  :getting_old  | false => "Nobody has backed these up for six months."
  :getting_old  | true  => "Nothing else has gone six months without a check."
  :waiting      | false => "Your corrections, which are waiting for another neighbor to find the same."
  :waiting      | true  => "You have no corrections waiting."
}

view ChecksScreen(edit topic: Topic = :second_check) at "/checks" in Layout {
  live everything = await Server.checks.list()
  live shown = urgent_first(about(@topic, @everything))
  var correcting: Subject? = none

  <title>"To check"</title>
  <hgroup>
    <h1>"To check"</h1>
    <p>"Passing one of these, or have a minute to call? Tell your neighbors what you find."</p>
  </hgroup>
  <tabs.Tabs
    id="topics"
    aria-label="Lists"
    items={Topic.all}
    selected={@topic}
    on.select={@topic = value}
  >
    view label(item) {
      "{label_of(item)} "
      <span class="badge">"{about(item, @everything).sum(group => group.checks.size)}"</span>
    }
  </tabs.Tabs>
  <tabs.Panel id="topics" class="stack">
    <p class={if @shown.is_empty() { "empty" } else { "muted" }}>
      {explanation(@topic, @shown.is_empty())}
    </p>
    for group in @shown key group.place.id {
      <PlaceGroup group={group} on.correct={@correcting = value}/>
    }
  </tabs.Panel>

  // This is outside the list, so that it stays open if someone else's report removes its row.
  if @correcting is some(subject) {
    <ReportDialog subject={subject} on.close={@correcting = none}/>
  }
}

// A correction of hers that has a question is under Second checks as well as Yours.
fn about(topic: Topic, groups: [PlaceChecks]) -> List<PlaceChecks> {
  groups
    .map(group => PlaceChecks {
      place: group.place,
      checks: group.checks.filter(it => {
        it.topic == topic or (topic is :second_check and not it.questions.is_empty())
      }),
    })
    .filter(group => not group.checks.is_empty())
}

// Sorts the details in each card, and then the cards by their first.
fn urgent_first(take groups: List<PlaceChecks>) -> List<PlaceChecks> {
  for edit group in groups { group.checks.sort_by(check => rank(group.place, check)) }
  locale.sort_by(edit groups, group => group.place.title())
  groups.sorted_by(group => rank(group.place, group.checks[0]))
}

fn rank(place: Listing, check: Check) -> Int {
  if not check.questions.is_empty() { return 0 }
  if place.details.get(check.field)?.mark == :in_doubt { 1 } else { 2 }
}

view PlaceGroup(group: PlaceChecks, on.correct: Subject) {
  live place = group.place

  <article class="card details">
    <header>
      <KindIcon kind={kind_of(@place)}/>
      <div>
        <h2><a href="/places/{@place.id}">{@place.title()}</a></h2>
        <p class="muted">{@place.value(:address) else ""}</p>
      </div>
    </header>
    <ul>
      for item in group.checks {
        <DetailRow
          field={item.field}
          accepted={@place.details.get(item.field)}
          my_waiting={item.my_waiting}
          questions={item.questions}
          if_blank="Reported, but not matched yet"
        >
          <ReportButtons subject={Subject(@place, item.field)} on.correct={on.correct(value)}/>
        </DetailRow>
      }
    </ul>
  </article>
}
