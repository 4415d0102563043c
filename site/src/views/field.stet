import browser

// A label and a unit for the number input that's between the tags. `hint` says what it takes.
pub view Field(label: Str, unit: Str, hint: Str, takes_decimals: Bool = true, children: view()) {
  <label on.change={explain_refusal(event, hint, takes_decimals)}>
    "{label} "
    <span class="input">
      children()
      <span class="muted">{unit}</span>
    </span>
  </label>
}

// An input refuses what doesn't fit its value's type. Outside a form, its notice then says only
// "This isn't valid.", even if that type has a message. This gives it better words.
pub fn explain_refusal(change: TextEvent, hint: Str, takes_decimals: Bool) {
  input = browser.event_of(change.handle)?.target?.as<HTMLInputElement>() else return
  if input.validity.valid { return }
  has_comma = input.value.contains(",") or input.value.contains("，")
  if takes_decimals and has_comma and browser_writes_point() {
    input.set_custom_validity("{hint} Write decimals with a point, not a comma.")
  } else {
    input.set_custom_validity(hint)
  }
}

// locale.decimal_mark goes by the page's language, which is always English.
fn browser_writes_point() -> Bool { NumberFormat(navigator.language).format(0.5).contains(".") }
