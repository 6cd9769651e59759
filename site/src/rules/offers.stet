// What a card offers to do. The card and its button both go through `laid_on`, so what the card
// foresees is what the message then reports.
import ./closures { Closure }
import ./layout { Layout, PieceId }
import ./loops { Loop }
import ./outcome { Outcome, outcome_of }
import ./plan { Plan }
import ./sections { Joint }
import ./swaps { Swap }

pub type Offer = suggestion(Closure) | swap(Swap)

pub fn Offer.closure(self) -> read Closure {
  match self {
    :suggestion(closure) => closure
    :swap(swap) => swap.closure
  }
}

// The pieces that it would take up first.
pub fn Offer.taken(self) -> List<PieceId> {
  if self is :swap(swap) { swap.taken() } else { [] }
}

// Whether two offers do the same thing, even if the track has moved between finding them.
pub fn Offer.is_same_as(self, other: Offer) -> Bool {
  @taken() == other.taken() and @closure().steps == other.closure().steps
}

pub data Laid { layout: Layout, outcome: Outcome }

// The table with the run laid, and what came of that. It's none if the run can't be laid there.
pub fn Offer.laid_on(self, plan: Plan) -> Laid? {
  var layout = copy plan.layout
  tip = match self {
    :suggestion(closure) => closure.lay(edit layout, plan.tolerance)
    :swap(swap) => swap.make(edit layout, plan.tolerance)
  }

  last = Joint { near: try tip, far: @closure().to }
  Laid { outcome: outcome_of(plan.layout, layout, last, plan.tolerance), layout }
}

// The loop that the card adds below its figures at B, if it has more to say than they do.
pub fn Offer.loop_for_card(self, plan: Plan) -> Loop? {
  // The message gives the card's loop. If the card has none, it can only give the figures at B.
  claim if @closure().fits and @laid_on(plan)?.outcome is some(:completed(ring)) {
    if result is none {
      ring.is_closed and ring.misfit == @closure().misfit
    } else {
      identical(result, some(ring))
    }
  } else {
    result is none
  }

  if not @closure().fits { return none }
  :completed(ring) = (try @laid_on(plan)).outcome else return none
  if ring.is_closed and ring.misfit == @closure().misfit { none } else { ring }
}
