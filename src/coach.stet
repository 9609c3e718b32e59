// The trainer's words.
import ./abacus { Rod }
import ./attempt { Attempt, Verdict }
import ./step { Step }

table rod_name(rod: Rod) -> Str {
  0    => "ones"
  1    => "tens"
  2    => "hundreds"
  3    => "thousands"
  4    => "ten thousands"
  5    => "hundred thousands"
  else => "millions"
}

// Says what the step is, but not how to do it.
pub fn instruction(step: Step) -> Text {
  verb = if step.direction is :add { "Add" } else { "Subtract" }
  "{verb} {step.amount} on the {rod_name(step.rod)} rod."
}

pub fn on_verdict(attempt: Attempt, verdict: Verdict) -> Text {
  match verdict {
    :step_goes_on => "Good. Now the rest of it."
    :step_done => "Good."
    :solved => "That's it: {attempt.beads.value()}."
    :wrong(_) => "Not that one. I've put it back."
  }
}
