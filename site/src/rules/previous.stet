// Which plan becomes the previous one, when New or Open replaces the plan.
import ./example { example }
import ./geometry { distance, turn_between }
import ./layout { Piece }
import ./plan { Plan }
import ./starter_boxes { StarterBox }

// There's nothing in these to lose.
const untouched: List<Plan> = StarterBox.all.map(starter => starter.plan()) + [example().plan]

pub fn previous_after(replaced: Plan, by: Plan, previous: Plan?) -> Plan? {
  // A plan that has been worked on becomes the previous one, whole, unless it's still there.
  claim is_untouched(replaced) or are_alike(replaced, by) or identical(result, some(replaced))

  // Nothing else pushes the previous plan out.
  claim if is_untouched(replaced) or are_alike(replaced, by) { identical(result, previous) }

  if is_untouched(replaced) or are_alike(replaced, by) { previous } else { replaced }
}

fn is_untouched(plan: Plan) -> Bool { untouched.any(other => are_alike(plan, other)) }

// Whether there's no difference that the owner could see. Opening a file leaves a trace of
// arithmetic in each pose, and a piece that was put back has used up a number.
fn are_alike(a: Plan, b: Plan) -> Bool {
  Plan { ..a, layout: b.layout } == b
    and a.layout.kinds == b.layout.kinds
    and a.layout.partners == b.layout.partners
    and a.layout.pieces.size == b.layout.pieces.size
    and a.layout.pieces.all(
      (id, piece) => b.layout.pieces.get(id) is some(it) and lie_alike(piece, it)
    )
}

fn lie_alike(a: Piece, b: Piece) -> Bool {
  a.kind == b.kind
    and a.is_kept == b.is_kept
    and distance(a.pose.at, b.pose.at) < 1e-6
    and turn_between(a.pose.heading, b.pose.heading).abs() < 1e-6
}
