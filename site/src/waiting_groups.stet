// The part of the desk where a keeper compares a detail's waiting corrections, and pairs them.
import extra/data_table/pagination { Pagination }
import widgets/relative_time { RelativeTime }
import ../../src/desk { Waiting, WaitingGroup }
import ../../src/keeping
import ./person { EmailAddress, Name }
import ./place_parts { Value }

// The desk's table comes after these, and mustn't be buried.
const groups_per_page = 5

pub view WaitingGroups(groups: [WaitingGroup]) {
  var wanted_page = 1
  live page_count = max(1, groups.size.ceil_div(groups_per_page))
  live page = @wanted_page.clamp(1, @page_count)
  live shown = groups.chunks(groups_per_page).get(@page - 1) else []

  <section class="stack" aria-label="Waiting together">
    <hgroup>
      <h2>"Waiting together " <span class="badge">"{groups.size}"</span></h2>
      <p>
        "If two may mean the same, pair them. Each author is then shown the other's wording and asked, as they already are if the two are close."
      </p>
    </hgroup>
    for group in @shown key "{group.place_id} {group.field.name}" { <GroupCard group={group}/> }
    if @page_count > 1 {
      <Pagination
        label="Pages of details"
        page={@page}
        page_count={@page_count}
        on.change={@wanted_page = value}
      />
    }
  </section>
}

view GroupCard(group: WaitingGroup) {
  var ticks = List<Int>()  // Positions, so a tick doesn't pass to its author's next report.
  live ticked = group.corrections.filter(it => @ticks.has(it.position))

  fn tick(position: Int, is_ticked: Bool) {
    @ticks.retain(it => it != position)
    if is_ticked { @ticks.push(position) }
  }

  fn set_paired(one: Int, other: Int, is_paired: Bool) {
    await Server.keeping.set_paired(group.place_id, group.field, one, other, is_paired)
    @ticks = []
  }

  <article class="card group">
    <header>
      <h3>
        <a href="/places/{group.place_id}/{group.field.name}">
          "{group.place}: {group.field.label}"
        </a>
      </h3>
      <p class="muted">
        "Listed: " <Value field={group.field} value={group.accepted else "nothing yet"}/>
      </p>
    </header>
    <ol>
      for it in group.corrections {
        <li>
          <label>
            <input
              type="checkbox"
              aria-label="Tick {it.author}'s {it.value}"
              disabled={it.is_own}
              checked={@ticks.has(it.position)}
              on.change={tick(it.position, checked)}
            />
            <span class="wording">
              <span class="muted">"{number_of(group, it.position)} "</span>
              <Value field={group.field} value={it.value}/>
            </span>
          </label>
          <About group={group} correction={it}/>
        </li>
      }
    </ol>
    <footer class="row">
      <button
        disabled={@ticked.size != 2}
        on.click={await set_paired(@ticked[0].position, @ticked[1].position, true)}
      >
        {if @ticked.size == 2 { "Pair these two" } else { "Tick two to pair them" }}
      </button>
      for (one, other) in pairs_to_undo(group) key "{one} {other}" {
        <button on.click={await set_paired(one, other, false)}>
          "Unpair {number_of(group, one)} and {number_of(group, other)}"
        </button>
      }
    </footer>
  </article>
}

view About(group: WaitingGroup, correction: Waiting) {
  <p class="about muted">
    <Name name={correction.author}/>
    if correction.email is some(email) { " " <EmailAddress address={email}/> }
    " " <RelativeTime at={correction.at} is_past={true}/>
    if correction.is_own { ". It's yours, so you can't pair it." }
  </p>
  <p class="ties">
    if not correction.close_to.is_empty() {
      <span class="badge">"Close to {numbers_of(group, correction.close_to)} "</span>
    }
    if not correction.paired_with.is_empty() {
      <span class="badge success">"Paired with {numbers_of(group, correction.paired_with)} "</span>
    }
    if not correction.said_no_to.is_empty() {
      <span class="badge warning">
        <Name name={correction.author}/>" said no to {numbers_of(group, correction.said_no_to)}"
      </span>
    }
  </p>
}

// A card numbers its corrections from 1. They're in order of position.
fn number_of(group: WaitingGroup, position: Int) -> Text {
  "#{group.corrections.partition_point(it => it.position <= position)}"
}

fn numbers_of(group: WaitingGroup, positions: [Int]) -> Text {
  positions.map(position => number_of(group, position)).join(", ")
}

fn pairs_to_undo(group: WaitingGroup) -> List<(Int, Int)> {
  own = group.corrections.first_where(it => it.is_own)?.position
  group.corrections
    .flat_map(it => it.paired_with.map(other => (it.position, other)))
    .filter(((one, other)) => one < other and own != one and own != other)
}
