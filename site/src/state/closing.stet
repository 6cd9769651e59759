// What's on offer for the two chosen ends, which offer is drawn on the table, and laying one.
import ../rules/layout { PieceId }
import ../rules/offers { Laid, Offer }
import ../rules/suggestions { Suggestions, suggest }
import ./messages
import ./swap_search
import ./workbench

// The offer that was last pointed at. If that's a swap, the last suggestion comes after it, to be
// drawn again when the swaps go.
var pointed_at: List<Offer> = []

// They're worked out from the plan as it is now, so they can't be out of date.
pub live suggestions: Suggestions? = if workbench.chosen is [from, to] {
  suggest(workbench.plan, from, to)
} else {
  none
}

live from_box = (@suggestions?.closures else []).map(closure => Offer.suggestion(closure))
live offers = @from_box + (swap_search.listed else []).map(swap => Offer.swap(swap))

// The offer that's drawn on the table. No swap is drawn until it's pointed at.
pub live previewed: Offer? = {
  still_listed = @pointed_at.filter_map(offer => @offers.first_where(it => it.is_same_as(offer)))
  still_listed.first() else @from_box.first()
}

// The pieces that it would take up. Every piece on the table reads this, so it follows the pointer
// only while swaps are listed.
pub live previewed_taken: List<PieceId> = if swap_search.listed is none {
  []
} else {
  @previewed?.taken() else []
}

// Otherwise a swap would be drawn unasked, if a later search listed it again.
task forget_swap {
  run while swap_search.listed is none

  @pointed_at.retain(offer => offer is :suggestion(_))
}

pub fn preview(offer: Offer) {
  @pointed_at.retain(earlier => offer is :swap(_) and earlier is :suggestion(_))
  @pointed_at.insert(0, offer)
}

pub fn lay(offer: Offer) {
  Laid { layout, outcome } = offer.laid_on(workbench.plan) else return
  workbench.change(plan => plan.layout = layout)
  if outcome is :missed(ends, _) { workbench.choose([ends.near, ends.far]) }
  @pointed_at = []
  messages.announce(outcome)
}
