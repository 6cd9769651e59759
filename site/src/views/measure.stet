// The label and the unit that go round a number's field.
pub view Measure(label: Str, unit: Str, children: view()) {
  <label>{label}<span class="input">children()<span aria-hidden="true">{unit}</span></span></label>
}
