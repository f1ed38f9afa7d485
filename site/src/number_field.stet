// A field for one number. It's stored when the person presses Enter or leaves, so that a number
// that's half typed is never judged.
import widgets/toasts
import ./rules/digits

// `name` is what a screen reader and a refusal call the field. With `blank`, it may be left empty,
// and then shows that text and sends `on.clear`.
pub view NumberField(
  name: Str,
  number: F64?,
  least: F64,
  most: F64,
  unit: Str = "",
  blank: Str? = none,
  on.enter: F64,
  on.clear,
) {
  // The field holds text, so that an entry which isn't a number is refused at once too. Otherwise
  // it would stay on show beside a verdict that had ignored it.
  fn accept(typed: Str) {
    if typed.is_blank() and blank is not none { return on.clear() }
    if digits.read(typed) is some(entered) and least <= entered <= most { return on.enter(entered) }

    range = "from {digits.plain(least)} to {digits.plain(most)}"
    advice = if typed.has(',') { " Leave out any commas between thousands." } else { "" }
    toasts.show("{name} has to be a number {range}, so it wasn't changed.{advice}", kind: :warning)
  }

  <span class="input number-field">
    <input
      aria-label={name}
      inputmode="decimal"
      autocomplete="off"
      placeholder={blank}
      value={number.map(it => digits.plain(it)) else ""}
      on.change={accept(value)}
    />
    if not unit.is_empty() { <span class="unit">{unit}</span> }
  </span>
}
