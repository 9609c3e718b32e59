// The report of every skill's state.
import extra/tui { Color, Run, Style }
import ./lesson { Lesson }
import ./record { Record, State }
import ./skill

// The marks differ in shape, so that the report can be read without color.
table mark(state: State) -> Str {
  :sound => "✓"
  :weak  => "✗"
  :unmet => "·"
}

table style(state: State) -> Style {
  :sound => Style { color: :green }
  :weak  => Style { color: :red, bold: true }
  :unmet => Style { dim: true }
}

pub fn of_lesson(record: Record, lesson: Lesson) -> List<Run> {
  skill.all.filter(known => known.lesson == lesson).map(taught => {
    state = record.state(taught)
    Run { text: "    {taught.signed_digit()}{mark(state)}", style: style(state) }
  })
}

// The totals are also the key to the marks.
pub fn totals(record: Record) -> List<Run> {
  State.all.map(state => {
    total = skill.all.count(known => record.state(known) == state)
    Run { text: "    {mark(state)} {total} {state.name}", style: style(state) }
  })
}
