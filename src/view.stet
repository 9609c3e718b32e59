// What the screen shows, and what each key does.
import bytes { encode_to, try_decode }
import extra/term_ui as ui
import extra/tui { Key, Run, Style }
import ./abacus { Direction, Move, Rod }
import ./app { App, Menu }
import ./attempt { Attempt }
import ./coach
import ./judge
import ./keys
import ./lesson { Lesson }
import ./picture { Highlight, Scene }
import ./report
import ./round { Round }
import ./skill { Skill }

const muted = Style { dim: true }
const strong = Style { bold: true }
const praise = Style { color: :green, bold: true }
const alarm = Style { color: :red, bold: true, reverse: true }

// How long a wrong move stays on the rods.
const slip_time = 900ms

// This runs again after every key or timer, so the state changes only inside a handler.
pub fn show(edit app: App, is_saved: Bool) {
  if app.menu is some(menu) and menu.page is :report {
    skill_report(edit app, menu.cursor)
  } else {
    practice(edit app)
  }

  // The warning floats, so that it takes no room from the abacus and the list can't cover it.
  if not is_saved {
    ui.overlay(:top_right, () => ui.label(" Your progress isn't saved ", style: alarm))
  }

  // The timer is named after the count, so that each wrong move gets its full time.
  if app.slip is not none and after_drawn("slip {app.wrong_moves}", slip_time) { app.take_back() }
}

// Like `ui.after`, but counts from when this frame has been drawn. The view's clock stands still
// from a key until its frame, however long a save takes in between. So a first, brief timer waits
// for the clock to be read again.
fn after_drawn(name: Str, delay: Duration) -> Bool {
  var is_due = false
  ui.with_state("timer", name, false, try_decode<Bool>, encode_to<Bool>, (edit is_drawn) => {
    if ui.after("drawn", 1ms) { is_drawn = true }
    is_due = is_drawn and ui.after("due", delay)
  })

  is_due
}

fn practice(edit app: App) {
  heading(app)
  var sees_beads = false
  ui.with_size((columns, rows) => ui.row(height: :fill, gap: 1, () => {
    words = column_of_numbers(app.round.attempt) + trainer(app)
    width = panel_width(words, columns, rows)
    sees_beads = picture.fits(columns - 1 - width, rows)
    ui.canvas((edit frame) => picture.draw(edit frame, scene(app), keys.for_rods))
    side_panel(words, width, rows)
  }))

  key_guide()

  if app.menu is some(menu) {
    lesson_menu(edit app, menu)
  } else {
    ui.intercept_keys(event => event is :key(key, :plain) and press(edit app, key, sees_beads))
  }
}

// Returns whether the key means anything.
fn press(edit app: App, key: Key, sees_beads: Bool) -> Bool {
  claim if sees_beads and stroke_for(key, old app.selected) is some(move) {
    app.answers(old app, move)
  }

  claim if rod_for(key) is some(rod) { app.selected == rod }
  claim if sees_beads and key is :char('h') {
    app.round.attempt.is_solved() or app.remark is :hint(_)
  }

  // While the abacus isn't drawn, the keys for beads and for a hint do nothing.
  claim if not sees_beads and (stroke_for(key, old app.selected) is not none or is_for_hint(key)) {
    identical(app, old app)
  }

  // Whatever the key, a move is only ever judged on the beads that were drawn when it was pressed.
  claim before judge.mistake(_, judged, _) { judged == scene(old app).beads }

  // Only the pupil's own wrong move or hint makes a skill weak, and only the one that was called
  // for.
  claim app.record.blames_only(old app.record, skill_missed_by(old app, key, sees_beads))

  // No other key touches the pupil's work, except to go on once the problem is solved.
  claim stroke_for(key, old app.selected) is not none
    or app.round.attempt == (old app).round.attempt
    or (key is :enter | :char(' ') and (old app).round.attempt.is_solved())

  match key {
    :left => app.select(app.selected + 1)
    :right => app.select(app.selected - 1)
    :enter | :char(' ') => app.go_on()
    :char('h' | 'H' | '?') => if sees_beads { app.ask_for_hint() }
    :escape => {
      cursor = if app.round.is_drill() { app.record.lesson } else { app.round.lesson() }
      app.menu = Menu { cursor }
    }
    :char(letter) => return press_letter(edit app, letter.lower_ascii(), sees_beads)
    else => return false
  }

  true
}

spec fn skill_missed_by(app: App, key: Key, sees_beads: Bool) -> Skill? {
  if not sees_beads { return none }
  if is_for_hint(key) { return app.skill_in_hand() }
  app.skill_missed_by(try stroke_for(key, app.selected))
}

// These three give the keys as README.md does. They mustn't use the program's own table.

spec fn is_for_hint(key: Key) -> Bool { key is :char('h' | 'H' | '?') }

spec fn stroke_for(key: Key, rod: Rod) -> Move? {
  :char(letter) = key else return none
  change = match letter.lower_ascii() {
    '1'..='9' => Int(letter) - Int('0')
    'q' => -1
    'w' => -2
    'e' => -3
    'r' => -4
    't' => -5
    'y' => -6
    'u' => -7
    'i' => -8
    'o' => -9
    else => return none
  }

  Move { rod, direction: if change > 0 { :add } else { :subtract }, amount: change.abs() }
}

spec fn rod_for(key: Key) -> Rod? {
  :char(letter) = key else return none
  match letter.lower_ascii() {
    'z' => 6
    'x' => 5
    'c' => 4
    'v' => 3
    'b' => 2
    'n' => 1
    'm' => 0
    else => none
  }
}

fn press_letter(edit app: App, letter: Char, sees_beads: Bool) -> Bool {
  if keys.for_rods.find(letter) is some(rod) {
    app.select(rod)
    return true
  }

  for direction in Direction.all {
    if keys.for_amounts(direction).find(letter) is some(position) {
      if sees_beads { app.slide(direction, position + 1) }
      return true
    }
  }

  false
}

// There's a mark for each problem: full if it was solved without help, and hollow if with it.
fn heading(app: App) {
  title = if app.round.drilled is some(drilled) {
    "Drill: {drilled.title()}"
  } else {
    "Lesson {app.round.lesson().number()}: {app.round.lesson().title}"
  }

  marks = app.round.marks().map(is_clean => if is_clean { " ●" } else { " ○" })
  to_come = if app.is_round_over() { 0 } else { round.problem_count - marks.size }
  ui.styled_text(
    [
      Run { text: " {title}  ", style: strong },
      Run { text: marks.join(""), style: praise },
      Run { text: " ·".repeat(to_come), style: muted },
    ],
    wraps: false,
  )
}

fn scene(app: App) -> Scene {
  spec work = app.round.attempt.beads

  // The pupil's own beads are drawn, except while a wrong move is shown.
  claim result.beads == if app.slip is some(move) { work.after(move) else work } else { work }
  claim result.selected == app.selected

  // Beads are marked as wrong exactly if they're out of place, with where they'll go back to.
  claim (result.highlight?.tone == :wrong) == (result.beads != work)
  claim (result.highlight?.tone == :wrong) == (app.slip is not none)
  claim if result.highlight is some(mark) and mark.tone is :wrong {
    result.beads.digits.with_item_at(mark.rod, mark.other) == work.digits
  }

  // A hint marks the beads that its move slides.
  claim (result.highlight?.tone == :hinted) == (app.remark is :hint(_))
  claim if app.remark is :hint(move) and result.highlight is some(mark) {
    mark.rod == move.rod and mark.other == work.digits[move.rod] + move.direction.sign * move.amount
  }

  (beads, selected) = (app.round.attempt.beads, app.selected)
  if app.slip is some(move) and beads.after(move) is some(slipped) {
    highlight = Highlight { rod: move.rod, other: beads.digits[move.rod], tone: :wrong }
    return Scene { beads: slipped, selected, highlight }
  }

  if app.remark is :hint(move) and beads.after(move) is some(moved) {
    highlight = Highlight { rod: move.rod, other: moved.digits[move.rod], tone: :hinted }
    return Scene { beads, selected, highlight }
  }

  Scene { beads, selected }
}

type Paragraph = List<Run>

fn paragraph(text: Str, style: Style = Style {}) -> Paragraph { [Run { text, style }] }

// `columns` and `rows` are the space that the words share with the abacus. If they need more than
// their usual width they take it, for as long as the abacus can still be drawn.
fn panel_width(paragraphs: [Paragraph], columns: Size, rows: Size) -> Size {
  var width = max(28, columns / 4)
  while height(paragraphs, width) > rows and columns - 1 - width > picture.min_columns {
    width += 1
  }

  width
}

fn side_panel(paragraphs: [Paragraph], width: Size, rows: Size) {
  ui.column(width: :fixed(width), () => {
    ui.column(height: :fill, () => for runs in paragraphs { ui.styled_text(runs) })
    if height(paragraphs, width) > rows { ui.label("Enlarge the window for more.", style: strong) }
  })
}

fn height(paragraphs: [Paragraph], width: Size) -> Int {
  paragraphs.sum(runs => tui.wrap(runs, width).size)
}

// The numbers are set out as on paper, with the digit that's being worked picked out.
fn column_of_numbers(attempt: Attempt) -> List<Paragraph> {
  (terms, task) = (attempt.problem.terms, attempt.task())
  width = 1 + (terms.map(term => "{term.abs()}".size).max() else panic("a problem has no terms"))
  var lines = List<Paragraph>()
  for position, term in terms {
    sign = if term < 0 { "−" } else if position > 0 { "+" } else { " " }
    digits = "{term.abs()}".pad_start(width)
    if task is some(current) and current.term == position {
      at = width - 1 - current.step.rod
      lines.push([
        Run { text: "▸ {sign}{digits[..at]}", style: strong },
        Run { text: digits[at..at + 1], style: Style { color: :cyan, bold: true, reverse: true } },
        Run { text: digits[at + 1..], style: strong },
      ])
    } else {
      is_done = task is some(current) and position < current.term
      lines.push(paragraph("  {sign}{digits}", Style { dim: is_done }))
    }
  }

  lines.push(paragraph("  {"─".repeat(width + 1)}", muted))
  answer = if attempt.is_solved() { "{attempt.beads.value()}" } else { "" }
  lines.push(paragraph("  {answer.pad_start(width + 1)}", praise))
  lines
}

fn trainer(app: App) -> List<Paragraph> {
  task = app.round.attempt.task() else {
    var words: List<Paragraph> = [
      paragraph("That's it: {app.round.attempt.beads.value()}.", praise),
    ]
    if app.is_round_over() {
      summary = if app.round.is_drill() {
        coach.drill_summary(app.round, app.record.line().size)
      } else {
        coach.summary(app.round)
      }

      words.push(paragraph("\n{summary}"))
    }

    return words + [paragraph("\nPress Enter to go on.", strong)]
  }

  remark: List<Paragraph> = match app.remark {
    :new_problem => reminder(app.round) + introduction(app.round)
    :judged(_, :step_goes_on | :step_done | :solved) => {
      is_halfway = app.remark is :judged(_, :step_goes_on)
      good = paragraph(if is_halfway { "Good. Now the rest of it." } else { "Good." }, praise)
      reminder(app.round) + [good] + introduction(app.round)
    }
    :judged(move, :wrong(mistake)) => {
      correction = coach.correction(task.step, app.round.attempt.beads, move, mistake)
      [paragraph(correction, Style { color: :red, bold: true }), paragraph(coach.reason(task.step))]
    }
    :hint(move) => [
      paragraph(coach.hint(move, app.selected), praise),
      paragraph(coach.reason(task.step)),
    ]
  }

  [paragraph(coach.instruction(task.step), strong), paragraph(" ")] + remark
}

fn reminder(current: Round) -> List<Paragraph> {
  if current.brought_back is some(weak) { [paragraph(coach.reminder(weak))] } else { [] }
}

fn introduction(current: Round) -> List<Paragraph> {
  if current.is_on_example() { [paragraph(coach.introduction(current.lesson()))] } else { [] }
}

fn lesson_menu(edit app: App, menu: Menu) {
  ui.dialog("menu", "Lessons", width: :fixed(42), gap: 1, () => {
    count = Lesson.all.size
    chosen = Lesson.all[
      ui.list("lessons", count, Int(menu.cursor), height: :at_most(count), position => {
        lesson = Lesson.all[position]
        mark = if app.record.passed.has(lesson) { "✓" } else { " " }
        ui.label("{mark} {"{lesson.number()}".pad_start(2)}  {lesson.title}")
      })
    ]
    app.menu = Menu { ..menu, cursor: chosen }
    ui.intercept_keys(event => {
      // Alt makes no difference here, since an arrow that's cut after its [ begins with Alt-[.
      :key(key, _) = event else return false
      app.menu = Menu { ..menu, cursor: chosen, may_be_in_arrow: key is :char('[' | 'O') }
      menu.may_be_in_arrow and key is :char('A'..='Z')
    })

    if menu.page is :nothing_to_drill { ui.text("There's nothing to drill.", style: strong) }

    if ui.is_pressed(:enter, help: "begin") { app.begin(chosen) }
    if ui.is_pressed(:char('r')) or ui.is_pressed(:char('R')) {
      app.menu = Menu { cursor: chosen, page: :report }
    }

    if ui.is_pressed(:char('d')) or ui.is_pressed(:char('D')) {
      if not app.begin_drill() { app.menu = Menu { cursor: chosen, page: :nothing_to_drill } }
    }

    if ui.is_pressed(:escape, help: "back") { app.menu = none }
    if ui.is_pressed(:char('q'), help: "quit") or ui.is_pressed(:char('Q')) { ui.quit() }

    // All five keys don't fit on one line, and wrapping would part a key from its word.
    ui.column(() => {
      ui.key_help()
      ui.styled_text([
        Run { text: "r", style: strong },
        Run { text: " report  ", style: muted },
        Run { text: "d", style: strong },
        Run { text: " drill", style: muted },
      ])
    })
  })
}

fn skill_report(edit app: App, cursor: Lesson) {
  ui.label(" Skills", style: strong)
  ui.styled_text(report.totals(app.record))
  ui.separator()
  ui.scroll(
    "report",
    () => for lesson in Lesson.all.filter(listed => not listed.is_review) {
      ui.label(" Lesson {lesson.number()}: {lesson.title}")
      ui.styled_text(report.of_lesson(app.record, lesson))
    },
  )

  if ui.is_pressed(:escape, help: "back") { app.menu = Menu { cursor } }
  ui.key_help()
}

fn key_guide() {
  ui.styled_text(
    runs: [
      Run { text: " 1 2 3 4 5 6 7 8 9", style: strong },
      Run { text: "  add         ", style: muted },
      Run { text: "← → or z…m", style: strong },
      Run { text: " pick a rod", style: muted },
    ],
    wraps: false,
  )
  ui.styled_text(
    runs: [
      Run { text: " q w e r t y u i o", style: strong },
      Run { text: "  take away   ", style: muted },
      Run { text: "h", style: strong },
      Run { text: " hint   ", style: muted },
      Run { text: "Esc", style: strong },
      Run { text: " lessons, quit", style: muted },
    ],
    wraps: false,
  )
}
