import browser

// A label and a unit for the number input that's between the tags. `hint` says what it takes.
pub view Field(label: Str, unit: Str, hint: Str, children: view()) {
  <label on.change={explain_refusal(event, hint)}>
    "{label} "
    <span class="input">
      children()
      <span class="muted">{unit}</span>
    </span>
  </label>
}

// An input refuses what doesn't fit its value's type. Outside a form, its notice then says only
// "This isn't valid.", even if that type has a message. This gives it better words.
pub fn explain_refusal(change: TextEvent, hint: Str) {
  input = browser.event_of(change.handle)?.target?.as<HTMLInputElement>() else return
  if not input.validity.valid { input.set_custom_validity(hint) }
}
