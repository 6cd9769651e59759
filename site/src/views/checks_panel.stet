// The panel that reports on loops, clearance and room.
import widgets/toasts
import ../rules/cars { CarLength }
import ../rules/clearance { Scrape }
import ../rules/layout { PieceId }
import ../rules/loops { Form, Loop }
import ../state/checks
import ../state/workbench
import ./loop_verdict { LoopVerdict }
import ./measure { Measure }
import ./wording

pub view ChecksPanel() {
  <section>
    <h2>"Loops"</h2>
    if checks.all_loops.is_empty() { <p class="muted">"No track joins up in a loop yet."</p> }
    for i, ring in checks.all_loops key i { <LoopCard number={i + 1} ring={ring}/> }
  </section>
  <section>
    <h2>"Clearance for your longest car"</h2>
    <CarFields/>
    if checks.scrapes.is_empty() {
      <p class="muted">"No scrapes were found between parallel tracks."</p>
    }
    for i, scrape in checks.scrapes key i { <ScrapeCard number={i + 1} scrape={scrape}/> }
  </section>
  <section>
    <h2>"Room on the table"</h2>
    <Room/>
  </section>
}

view Finding(pieces: List<PieceId>, children: view(), ...article) {
  <article
    tabindex="0"
    on.pointerenter={checks.highlight(pieces)}
    on.pointerleave={checks.highlight([])}
    on.focusin={checks.highlight(pieces)}
    on.focusout={checks.highlight([])}
    ...
  >
    children()
  </article>
}

table form_name(form: Form) -> Str {
  :circuit   => "Circuit"
  :passing   => "Passing loop"
  :reversing => "Reversing loop"
}

view LoopCard(number: Int, ring: Loop) {
  live form = ring.form()

  <Finding class="loop" pieces={ring.pieces()}>
    <LoopVerdict ring={ring}>
      <strong>"{form_name(@form)} {number}"</strong>
      <span class="muted">{wording.meters(ring.lanes(workbench.layout))}</span>
    </LoopVerdict>
    if @form == :reversing {
      <small>"On two-rail track, this needs insulated joints or it will short."</small>
    }
  </Finding>
}

view CarFields() {
  live car = workbench.plan.car

  fn set_trucks(trucks: CarLength) {
    if trucks > @car.length {
      return toasts.show("The trucks can't be further apart than the car is long.", kind: :error)
    }

    workbench.change(plan => plan.car.trucks = trucks)
  }

  <div class="measures">
    <Measure label="Length" unit="mm">
      <input
        inputmode="decimal"
        value={@car.length}
        on.change={workbench.change(plan => plan.car = plan.car.with_length(value))}
      />
    </Measure>
    <Measure label="Width" unit="mm">
      <input
        inputmode="decimal"
        value={@car.width}
        on.change={workbench.change(plan => plan.car.width = value)}
      />
    </Measure>
    <Measure label="Truck centers" unit="mm">
      <input inputmode="decimal" value={@car.trucks} on.change={set_trucks(value)}/>
    </Measure>
  </div>
}

view ScrapeCard(number: Int, scrape: Scrape) {
  // These are rounded apart, so that a slight scrape never reads as no overlap at all.
  live spacing = (scrape.spacing * 10.0 + 1e-6).floor() / 10.0
  live needed = (scrape.needed * 10.0 - 1e-6).ceil() / 10.0

  <Finding class="scrape" pieces={scrape.pieces}>
    <div class="row">
      <strong>"Scrape {number}"</strong>
      <span class="badge danger">"{(@needed - @spacing).to_fixed(1)} mm too close"</span>
    </div>
    <p>
      "The tracks are {@spacing.to_fixed(1)} mm apart, center to center, and two cars need {@needed.to_fixed(1)} mm."
    </p>
  </Finding>
}

view Room() {
  if not checks.overhanging.is_empty() {
    <p class="alert warning">
      "{checks.overhanging.size.with_noun("piece hangs", "pieces hang")} over the edge."
    </p>
  }
  if not checks.overlaps.is_empty() {
    <p class="alert warning">
      "Track runs into other track in {checks.overlaps.size.with_noun("place", "places")}."
    </p>
  }
  if checks.overhanging.is_empty() and checks.overlaps.is_empty() {
    <p class="muted">"Nothing hangs over the edge or runs into other track."</p>
  }
}
