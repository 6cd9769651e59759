// What the page says once a run has been laid.
import widgets/toasts
import ../rules/fit { Misfit }
import ../rules/outcome { Outcome }

pub fn announce(outcome: Outcome) {
  match outcome {
    :completed(ring) if ring.is_closed =>
      toasts.show("The loop is closed, with {figures(ring.misfit)} left over.", kind: :success)
    :completed(ring) => {
      reason = ring.bad_joint.map(misfit => " {blame_joint(misfit)}") else ""
      toasts.show(
        "The two ends are joined, but the circuit isn't closed, with {figures(ring.misfit)} left over.{reason}",
        kind: :warning,
      )
    }
    :joined => toasts.show("The two ends are joined.")
    :joined_elsewhere => toasts.show("Laid, but it joined up at a different end.", kind: :warning)
    :missed(_, misfit) =>
      toasts.show("Laid, but not joined. The ends still miss by {figures(misfit)}.", kind: :warning)
  }
}

// Says why a loop isn't closed, where its own figures don't. A loop's card uses the same words.
pub fn blame_joint(misfit: Misfit) -> Text {
  "One of its joints is out by {figures(misfit)}, which is more than you allow."
}

fn figures(misfit: Misfit) -> Text { "{misfit.gap} mm and {misfit.angle}°" }
