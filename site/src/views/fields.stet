// The parts that the settings are made of.
import widgets/toasts
import ../rules/length { Sixteenths, feet_text, parse }

// Takes feet, inches and fractions. What it can't use is put back as it was, with a notice. It's
// blank if there's no length yet.
pub view LengthField(
  label: Str,
  current: Sixteenths?,
  least: Sixteenths = 0,
  most: Sixteenths,
  on.enter: Sixteenths,
  ...input,
) {
  fn enter(typed: Str) {
    if parse(typed) is some(length) and least <= length <= most { return on.enter(length) }
    range = "from {feet_text(least)} to {feet_text(most)}"
    toasts.show("“{label}” wasn't changed. Enter a length {range}.", kind: :warning)
  }

  live text = current.map(feet_text) else ""

  <label>
    {label}<input value={@text} autocomplete="off" spellcheck="false" on.change={enter(value)} .../>
  </label>
}

// A part of the sidebar that folds, with its gist beside its title.
pub view Fold(title: Str, gist: Str, starts_open: Bool = false, children: view()) {
  <details open={starts_open}>
    <summary><h2>{title}</h2><span>{gist}</span></summary>
    <div class="folded">children()</div>
  </details>
}
