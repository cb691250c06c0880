// Opening hours are entered as they're written on a sign, with a line for each set of days.
import icons { Icon }
import time { TimeOfDay }
import ../../share/hours
import ../../share/hours { Day, Opening, Span }

data Line { key id: Int, days: List<Day> = [], opens: TimeOfDay? = none, closes: TimeOfDay? = none }

fn Line.opening(self) -> Opening? {
  if @days.is_empty() { return none }
  Opening { days: @days, span: Span { opens: try @opens, closes: try @closes } }
}

fn Line.is_unfinished(self) -> Bool { @opening() is none and self != Line { id: @id } }

fn lines_of(text: Str) -> List<Line> {
  openings = hours.read(text) else return [Line { id: 0 }]
  List.filled_by(openings.size, id => {
    Opening { days, span } = openings[id]
    Line { id, days, opens: span.opens, closes: span.closes }
  })
}

pub view HoursInput(name: HtmlName, current: Str) {
  var lines = lines_of(current)
  live written = hours.write(@lines.filter_map(line => line.opening()))
  live is_unfinished = @lines.any(line => line.is_unfinished())

  <div class="lines" role="group" aria-label="Hours">
    <p>"Hours"</p>
    for i, line in @lines {
      <LineInput
        number={i + 1}
        line={edit @lines[i]}
        on.remove={@lines.retain(it => it.id != line.id)}
      />
    }
    <button
      type="button"
      class="link"
      on.click={@lines.push(Line { id: (@lines.last()?.id else 0) + 1 })}
    >
      "Add other days or times"
    </button>
    <input
      type="hidden"
      name={name}
      form-value={@written}
      form-problem={if @is_unfinished { "Give each line its days and both of its times." }}
    />
  </div>
}

view LineInput(number: Int, edit line: Line, on.remove) {
  fn toggle(day: Day) {
    if @line.days.has(day) { @line.days.retain(it => it != day) } else { @line.days.push(day) }
  }

  <div class="line">
    <div class="days">
      for day in Day.all {
        <button
          type="button"
          aria-label="{day.label}, line {number}"
          aria-pressed={@line.days.has(day)}
          on.click={toggle(day)}
        >
          {day.label}
        </button>
      }
    </div>
    <div class="times">
      <input type="time" aria-label="Opens, line {number}" value={edit @line.opens}/>
      "to"
      <input type="time" aria-label="Closes, line {number}" value={edit @line.closes}/>
      <button
        type="button"
        class="ghost icon"
        aria-label="Remove line {number}"
        on.click={on.remove()}
      >
        <Icon name={icons.x}/>
      </button>
    </div>
  </div>
}
