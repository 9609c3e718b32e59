// Chooses which of the coach's words are said now, and in what style.
import extra/tui { Style }
import ./app { App }
import ./coach
import ./round { Round }
import ./styles { Paragraph, paragraph, praise, strong }

pub fn words(app: App) -> List<Paragraph> {
  task = app.round.attempt.task() else {
    var said: List<Paragraph> = [paragraph("That's it: {app.round.attempt.beads.value()}.", praise)]
    if app.round.is_over(app.record) {
      said.push(paragraph("\n{coach.summary(app.round, app.record)}"))
    }

    return said + [paragraph("\nPress Enter to go on.", strong)]
  }

  remark: List<Paragraph> = match app.remark {
    :new_problem => reminder(app.round) + introduction(app.round)
    :judged(_, :step_goes_on | :step_done | :solved) => {
      is_halfway = app.remark is :judged(_, :step_goes_on)
      good = paragraph(if is_halfway { "Good. Now the rest of it." } else { "Good." }, praise)
      reminder(app.round) + [good] + introduction(app.round)
    }
    :judged(move, :wrong(mistake)) => {
      correction = coach.correction(task.step, app.round.attempt.beads, move, mistake)
      [paragraph(correction, Style { color: :red, bold: true }), paragraph(coach.reason(task.step))]
    }
    :hint(move) => [
      paragraph(coach.hint(move, app.selected), praise),
      paragraph(coach.reason(task.step)),
    ]
  }

  [paragraph(coach.instruction(task.step), strong), paragraph(" ")] + remark
}

fn reminder(current: Round) -> List<Paragraph> {
  if current.brought_back() is some(weak) { [paragraph(coach.reminder(weak))] } else { [] }
}

fn introduction(current: Round) -> List<Paragraph> {
  if current.is_on_example() { [paragraph(coach.introduction(current.lesson))] } else { [] }
}
