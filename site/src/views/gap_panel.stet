// The panel that lists ways to join the two chosen ends.
import icons { Icon }
import ../rules/building { Step }
import ../rules/closures { Closure }
import ../rules/fit { misfit_between }
import ../rules/loops { Loop }
import ../rules/offers { Offer }
import ../rules/suggestions { Suggestions }
import ../rules/swaps { Swap }
import ../state/closing
import ../state/swap_search
import ../state/workbench
import ./leftover { Leftover }
import ./loop_verdict { LoopVerdict }
import ./measure { Measure }
import ./wording

pub view GapPanel() {
  <div class="stack">
    <ToleranceFields/>
    if workbench.chosen is [a, b] and closing.suggestions is some(found) {
      apart = misfit_between(workbench.layout.end_pose(a), workbench.layout.end_pose(b))
      <hgroup>
        <h2>"From A to B"</h2>
        <p>"They're {apart.gap} mm and {apart.angle}° apart."</p>
      </hgroup>
      <Results found={found}/>
    } else {
      <div class="empty">
        <Icon name={icons.spline}/>
        if workbench.layout.loose_ends().size < 2 {
          <p>"There's no gap to close. It takes two loose ends."</p>
        } else if workbench.chosen.is_empty() {
          <p>
            "Click two loose ends, which are the white dots, to search your box for pieces that join them."
          </p>
        } else {
          <p>"Now click a second loose end, to search for a way there from A."</p>
        }
      </div>
    }
  </div>
}

view ToleranceFields() {
  live tolerance = workbench.plan.tolerance

  <div class="measures">
    <Measure label="Gap allowed" unit="mm">
      <input
        inputmode="decimal"
        value={@tolerance.gap}
        on.change={workbench.change(plan => plan.tolerance.gap = value)}
      />
    </Measure>
    <Measure label="Angle allowed" unit="°">
      <input
        inputmode="decimal"
        value={@tolerance.angle}
        on.change={workbench.change(plan => plan.tolerance.angle = value)}
      />
    </Measure>
  </div>
}

view Results(found: Suggestions) {
  if found.closures.is_empty() {
    <p class="alert warning">"No run of up to {found.longest} spare pieces joins them."</p>
  } else if not found.closures.any(closure => closure.fits) {
    <p class="alert warning">
      "No run of up to {found.longest} spare pieces is within your tolerance."
    </p>
  }
  if not found.closures.any(closure => closure.is_sound()) {
    <Swaps/>
    if swap_search.listed is not none and not found.closures.is_empty() {
      <h3>"With spare pieces alone"</h3>
    }
  }
  <ol class="closures">
    // A press can commit a new tolerance and reorder these, so each button keeps its own run.
    for i, closure in found.closures key key_of(closure.steps) {
      <Suggestion number={i + 1} closure={closure}/>
    }
  </ol>
}

fn key_of(steps: [Step]) -> Text {
  steps.map(step => "{step.kind} {step.route.from.name} {step.route.to.name}").join(", ")
}

view Suggestion(number: Int, closure: Closure) {
  live verb = if closure.steps.is_empty() { "Join" } else { "Lay" }
  live offer = Offer.suggestion(closure)

  <Card class="closure" offer={@offer}>
    <div class="heading">
      <strong>{closure.steps.size.with_noun("piece", "pieces")}</strong>
      <Verdict closure={closure}/>
      if closure.fits or not closure.steps.is_empty() {
        <button
          class="small"
          class.primary={number == 1 and closure.is_sound()}
          aria-label="{@verb} suggestion {number}"
          on.click={closing.lay(@offer)}
        >
          "{@verb} it"
        </button>
      }
    </div>
    <p class="steps">
      if closure.steps.is_empty() { "The ends as they are" }
      for i, step in closure.steps key i { <StepChip step={step}/> }
    </p>
  </Card>
}

view Swaps() {
  fn stop() {
    swap_search.stop_looking()
    Window.focus("ask-for-swaps")
  }

  <button id="ask-for-swaps" on.click={swap_search.ask()}>
    <Icon name={icons.replace}/>"Try swapping track"
  </button>
  <div class="swaps" aria-live="polite">
    if swap_search.progress == :looking {
      // The button is on the left, so that "Swap it" doesn't take its place under the pointer.
      <div class="row">
        <button class="small" on.click={stop()}>"Stop looking"</button>
        <span class="muted">"Looking for swaps…"</span>
      </div>
    }
    found = swap_search.listed else return
    if swap_search.progress == :stopped {
      <p class="alert warning">
        "The search was stopped before it had tried everything, "
        if found.is_empty() { "and had found no swap." } else { "so there may be better swaps." }
      </p>
    } else if found.is_empty() {
      <p class="alert warning">"No swap of up to three pieces closes this gap."</p>
    }
    if not found.is_empty() {
      <ol class="closures" aria-label="Swaps">
        for i, swap in found key i { <SwapCard number={i + 1} swap={swap}/> }
      </ol>
    }
  </div>
}

view SwapCard(number: Int, swap: Swap) {
  live offer = Offer.swap(swap)

  <Card class="swap" offer={@offer}>
    <div class="heading">
      <strong>"Take up {swap.taken().size}, lay {swap.closure.steps.size}"</strong>
      <button
        class="small"
        class.primary={number == 1}
        aria-label="Swap it, choice {number}"
        on.click={closing.lay(@offer)}
      >
        "Swap it"
      </button>
    </div>
    <dl>
      for side, pieces in [swap.at_a, swap.at_b] key side {
        if pieces.is_empty() { continue }
        <dt>"Take up at {wording.letter(side)}"</dt>
        <dd class="steps">
          for piece in pieces {
            kind = workbench.layout.pieces.get(piece)?.kind else continue
            <span class="step">{workbench.layout.kinds[kind].name}</span>
          }
        </dd>
      }
      <dt>"Lay from A"</dt>
      <dd class="steps">
        if swap.closure.steps.is_empty() { "Nothing, since the ends meet" }
        for i, step in swap.closure.steps key i { <StepChip step={step}/> }
      </dd>
    </dl>
  </Card>
}

// The children say what's on offer, and this adds what it would leave over.
view Card(offer: Offer, children: view(), ...li) {
  live completed = offer.loop_for_card(workbench.plan)

  <li
    class.previewed={closing.previewed?.is_same_as(offer) else false}
    on.pointerenter={closing.preview(offer)}
    on.focusin={closing.preview(offer)}
    ...
  >
    children()
    <Leftover misfit={offer.closure().misfit}/>
    if @completed is some(ring) { <Completed ring={ring}/> }
  </li>
}

view Completed(ring: Loop) {
  <div class="completed">
    <LoopVerdict ring={ring}>
      <strong>
        if ring.form() == :circuit { "Whole circuit" } else { "Whole loop" }
      </strong>
    </LoopVerdict>
  </div>
}

view Verdict(closure: Closure) {
  match (closure.fits, closure.obstacle) {
    (false, _) => <span class="badge danger">"Near miss"</span>
    (true, none) => <span class="badge success">"Fits"</span>
    (true, some(:table_edge)) => <span class="badge warning">"Leaves the table"</span>
    (true, some(:other_track)) => <span class="badge warning">"Hits other track"</span>
  }
}

view StepChip(step: Step) {
  kind = workbench.layout.kinds.get(step.kind) else return
  sideways = kind.shape.advance(step.route).at.y

  <span class="step" data-tip={wording.way(kind, step.route)}>
    {kind.name}
    if sideways > 0.0001 {
      <span role="img" aria-label="to the right"><Icon name={icons.corner_up_right}/></span>
    } else if sideways < -0.0001 {
      <span role="img" aria-label="to the left"><Icon name={icons.corner_up_left}/></span>
    }
  </span>
}
