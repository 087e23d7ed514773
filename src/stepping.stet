// What wide.stet and offer.stet do alike as they search for one favorite. plain.stet is the model
// for both, so it uses none of this.
import ./course
import ./pursuit { Step }

// Records the step, and takes the flavor that it explains out of the residual.
pub simd fn apply(step: Step, direction: [F32], edit residual: [F32], edit steps: List<Step>) {
  require direction.size == residual.size

  claim identical(residual, course.subtracted(old residual, direction, step.score))
  claim identical(steps, old steps + [step])

  added = pursuit.step_share * step.score
  for note, edit unexplained in residual { unexplained -= added * direction[note] }
  steps.push(step)
}
