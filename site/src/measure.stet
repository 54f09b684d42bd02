// Fields for measurements. Each reports an entry once it's complete, or says why it won't do.
import widgets/toasts
import ./arm { Kilograms, Weight }
import ./spans { Span }

pub view Measure(
  label: Str,
  span: Span,
  number: Int,
  step: Int = 1,
  disabled: Bool = false,
  on.change: Int,
) {
  fn check(entry: Int) {
    if span.low <= entry <= span.high { return on.change(entry) }
    toasts.show("“{label}” has to be from {span.low} to {span.high}.", kind: :warning)
  }

  <Labeled label={label} unit={span.unit}>
    <input type="number" step={step} disabled={disabled} value={number} on.change={check(value)}/>
  </Labeled>
}

pub view WeightField(label: Str, weight: Kilograms, on.change: Weight) {
  fn check(entry: Kilograms) {
    if Weight.of(entry) is some(valid) { return on.change(valid) }
    toasts.show("“{label}” has to be over 0 and under 100 kg.", kind: :warning)
  }

  <Labeled label={label} unit="kg">
    <input type="number" step="0.01" value={weight} on.change={check(value)}/>
  </Labeled>
}

view Labeled(label: Str, unit: Str, children: view()) {
  <label>
    {label}
    <span class="input">children() <span class="muted">" {unit}"</span></span>
  </label>
}
