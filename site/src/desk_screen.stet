// Where keepers look over everyone's reports.
import extra/data_table { DataTable, FilterOption, column }
import widgets/relative_time { RelativeTime }
import ../../share/field { Field }
import ../../src/desk { ReportRow }
import ../../src/detail { Fate }
import ../../src/keeping { ReportId }
import ./layout { Layout }
import ./person { EmailAddress, Name }
import ./place_parts { FateBadge, Value, fate_label }
import ./striking { StrikeButton, StrikeDialog, Target }
import ./waiting_groups { WaitingGroups }

fn columns() -> List<data_table.Column> {
  fields = Field.all.map(field => FilterOption { value: field.name, label: field.label })
  fates = Fate.all.map(fate => FilterOption { value: fate.name, label: fate_label(fate) })
  [
    column("place", "Place"),
    column("field", "Detail", filter: true, options: fields),
    column("value", "Reported", sortable: false),
    column("author", "By", also_shows: ["email"]),
    column("at", "When", searchable: false),
    column("fate", "Standing", filter: true, options: fates),
    data_table.actions_column("Strike or restore", width: 104),
  ]
}

view DeskScreen() at "/desk" in Layout {
  live reports = await Server.desk.reports()
  live groups = await Server.desk.waiting_groups()
  live hidden = await Server.desk.hidden_places()
  live table =
    data_table.table(@reports, row => "{row.place_id} {row.field.name} {row.position}", columns())
  var striking: Target? = none

  <title>"Keeper's desk"</title>
  <hgroup>
    <h1>"Keeper's desk"</h1>
    <p>
      "Recent reports, and all that are waiting. You can read sealed ones here, so only second what you've checked yourself."
    </p>
  </hgroup>
  if not @groups.is_empty() {
    <WaitingGroups groups={@groups}/>
    <h2>"Reports"</h2>
  }
  <DataTable table={@table} label="Reports" empty="Nobody has reported anything yet.">
    view cell(row, name) {
      <Cell row={row} name={name} on.strike={@striking = value}/>
    }
  </DataTable>
  if not @hidden.is_empty() {
    <section>
      <h2>"Hidden places"</h2>
      <ul class="list">
        for place in @hidden {
          <li>
            <div>
              <a href="/places/{place.id}">{place.title()}</a>
              <small>{place.value(:address) else ""}</small>
            </div>
          </li>
        }
      </ul>
    </section>
  }
  if @striking is some(target) {
    <StrikeDialog target={target} on.close={@striking = none}/>
  }
}

view Cell(row: ReportRow, name: Str, on.strike: Target) {
  match name {
    "place" => <a class="wraps" href="/places/{row.place_id}/{row.field.name}">{row.place}</a>
    "field" => "{row.field.label}"
    "value" => <div class="wraps">
      <Value field={row.field} value={row.value}/>
      if row.fate is :waiting {
        <small class="muted">" Listed: {row.accepted else "nothing yet"}"</small>
      }
    </div>
    "author" => <div class="wraps">
      <Name name={row.author}/>
      if row.email is some(email) { <div><EmailAddress address={email}/></div> }
    </div>
    "at" => <RelativeTime at={row.at} is_past={true}/>
    "fate" => <FateBadge fate={row.fate}/>
    else => <StrikeButton target={target_of(row)} on.choose={on.strike(value)}/>
  }
}

fn target_of(row: ReportRow) -> Target {
  report = ReportId { place_id: row.place_id, field: row.field, position: row.position }
  Target { report, author: row.author, value: row.value, is_struck: row.fate is :struck }
}
