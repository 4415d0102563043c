// A label and a unit for the number input that's between the tags.
pub view Field(label: Str, unit: Str, children: view()) {
  <label>
    "{label} "
    <span class="input">
      children()
      <span class="muted">{unit}</span>
    </span>
  </label>
}
