// The sentence under the title, which says what has been done to the eye and the sheet.
import ./controls { Phase }
import ./rules/experiments { Experiment }
import ./rules/operations { Operation }
import ./rules/tissue { Room }

// There's room to explain one of them in full, or to sum up both.
pub fn caption(
  operation: Operation?,
  experiment: Experiment?,
  phase: Phase,
  can_grow: Bool,
  room: Room,
) -> Text {
  if not can_grow {
    return "No cell in the eye is alive, so nothing can grow. Revive some, or choose an eye."
  }

  if operation is some(chosen) {
    explanation = operations.explanation(chosen) else return about_sheet(experiment, phase, room)
    if experiment == :untouched { return explanation }
  }

  eye = operation?.summary else "You've operated on the eye."
  sheet = experiment?.summary else "You've painted the sheet."
  if phase == :preparing { "{eye} {sheet} Press Grow." } else { "{eye} {sheet}" }
}

fn about_sheet(experiment: Experiment?, phase: Phase, room: Room) -> Str {
  if experiment == :untouched and phase == :wired {
    return "The wiring is done. Point to trace a fiber, draw on the eye, or try an experiment."
  }

  if experiment is some(chosen) { return experiments.explanation(chosen, room) }
  match phase {
    :preparing => "Prepare the sheet as you like, and then press Grow."
    :growing => "The fibers are growing over the sheet that you prepared."
    :wired => "Your wiring is done. Draw on the eye to see where it sends each spot."
  }
}
