// What each key does at the abacus.
import extra/tui { Key }
import ./abacus { Direction, Move, Rod }
import ./app { App, LessonList }
import ./judge
import ./keys
import ./practice
import ./skill { Skill }

// Returns whether the key means anything.
pub fn press(edit app: App, key: Key, sees_beads: Bool) -> Bool {
  claim if sees_beads and stroke_for(key, old app.selected) is some(move) {
    app.answers(old app, move)
  }

  claim if rod_for(key) is some(rod) { app.selected == rod }
  claim if sees_beads and key is :char('h') {
    app.round.attempt.is_solved() or app.remark is :hint(_)
  }

  // While the abacus isn't drawn, the keys for beads and for a hint do nothing.
  claim if not sees_beads and (stroke_for(key, old app.selected) is not none or is_for_hint(key)) {
    identical(app, old app)
  }

  // Whatever the key, a move is only ever judged on the beads that were drawn when it was pressed.
  claim before judge.mistake(_, judged, _) { judged == practice.scene(old app).beads }

  // Only the pupil's own wrong move or hint makes a skill weak, and only the one that was called
  // for.
  claim app.record.blames_only(old app.record, skill_missed_by(old app, key, sees_beads))

  // No other key touches the pupil's work, except to go on once the problem is solved.
  claim stroke_for(key, old app.selected) is not none
    or app.round.attempt == (old app).round.attempt
    or (key is :enter | :char(' ') and (old app).round.attempt.is_solved())

  match key {
    :left => app.select(app.selected + 1)
    :right => app.select(app.selected - 1)
    :enter | :char(' ') => app.go_on()
    :char('h' | 'H' | '?') => if sees_beads { app.ask_for_hint() }
    :escape => app.page = :list(LessonList { cursor: app.round.lesson })
    :char(letter) => return press_letter(edit app, letter.lower_ascii(), sees_beads)
    else => return false
  }

  true
}

spec fn skill_missed_by(app: App, key: Key, sees_beads: Bool) -> Skill? {
  if not sees_beads { return none }
  if is_for_hint(key) { return app.skill_in_hand() }
  app.skill_missed_by(try stroke_for(key, app.selected))
}

// These three give the keys as README.md does. They mustn't use the program's own table.

spec fn is_for_hint(key: Key) -> Bool { key is :char('h' | 'H' | '?') }

spec fn stroke_for(key: Key, rod: Rod) -> Move? {
  :char(letter) = key else return none
  change = match letter.lower_ascii() {
    '1'..='9' => Int(letter) - Int('0')
    'q' => -1
    'w' => -2
    'e' => -3
    'r' => -4
    't' => -5
    'y' => -6
    'u' => -7
    'i' => -8
    'o' => -9
    else => return none
  }

  Move { rod, direction: if change > 0 { :add } else { :subtract }, amount: change.abs() }
}

spec fn rod_for(key: Key) -> Rod? {
  :char(letter) = key else return none
  match letter.lower_ascii() {
    'z' => 6
    'x' => 5
    'c' => 4
    'v' => 3
    'b' => 2
    'n' => 1
    'm' => 0
    else => none
  }
}

fn press_letter(edit app: App, letter: Char, sees_beads: Bool) -> Bool {
  if keys.for_rods.find(letter) is some(rod) {
    app.select(rod)
    return true
  }

  for direction in Direction.all {
    if keys.for_amounts(direction).find(letter) is some(position) {
      if sees_beads { app.slide(direction, position + 1) }
      return true
    }
  }

  false
}
