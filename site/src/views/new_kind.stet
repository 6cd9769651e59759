// The form that adds a kind of piece to the box.
import unicode
import ../rules/layout { Kind, Name, Quantity }
import ../rules/shapes { Arc, Length, Radius, Shape, Sweep }
import ../state/workbench
import ./measure { Measure }

table Sort | label: Str {
  straight | "Straight"
  curve    | "Curve"
  left     | "Left switch"
  right    | "Right switch"
}

// It's none while a size that this sort needs is missing.
fn shape_from(sort: Sort, length: Length?, radius: Radius?, sweep: Sweep?) -> Shape? {
  if sort == :straight { return :straight(try length) }

  arc = Arc { radius: try radius, sweep: try sweep }
  if sort == :curve { return :curve(arc) }
  Shape.switch(if sort == :left { :left } else { :right }, try length, arc)
}

fn is_taken(name: Str) -> Bool {
  workbench.layout.kinds.any((_, kind) => unicode.name_key(kind.name) == unicode.name_key(name))
}

pub view NewKindForm() {
  var sort = Sort.straight
  var typed_name = ""
  var length: Length? = none
  var radius: Radius? = none
  var sweep: Sweep? = none
  var quantity: Quantity? = 4
  var outcome = ""

  // Returns what to tell the owner.
  fn add() -> Text {
    name = Name.of(unicode.trim(@typed_name)) else return "Give it a name of up to 12 letters."
    if is_taken(name) { return "There's already a piece called {name}." }
    shape = shape_from(@sort, @length, @radius, @sweep) else return "Fill in all of its sizes."
    owned = @quantity else return "Say how many you own."

    workbench.change(plan => plan.layout.add_kind(Kind { name, shape, owned }))
    (@typed_name, @length, @radius, @sweep) = ("", none, none, none)
    "{name} is in the box."
  }

  <form class="stack" on.submit={@outcome = add()}>
    <div class="measures thirds">
      <label>
        "Another piece"
        <select value={edit @sort}>
          for choice in Sort.all { <option value={choice.name}>{choice.label}</option> }
        </select>
      </label>
      <label>"Name" <input value={edit @typed_name}/></label>
      <label>"How many" <input inputmode="numeric" value={edit @quantity}/></label>
    </div>
    <div class="measures thirds">
      if @sort != :curve {
        <Measure label="Straight length" unit="mm">
          <input inputmode="decimal" value={edit @length}/>
        </Measure>
      }
      if @sort != :straight {
        <Measure label="Curve radius" unit="mm">
          <input inputmode="decimal" value={edit @radius}/>
        </Measure>
        <Measure label="Curve angle" unit="°">
          <input inputmode="decimal" value={edit @sweep}/>
        </Measure>
      }
    </div>
    <div class="row"><button>"Add to the box"</button><p role="status">{@outcome}</p></div>
  </form>
}
