// A label and a unit round a number's field.
pub view Measure(label: Str, unit: Str = "mm", children: view()) {
  <label>
    {label}
    <span class="input">children() <span class="muted">" {unit}"</span></span>
  </label>
}
