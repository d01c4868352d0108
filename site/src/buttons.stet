// A button that shows only an icon, and gives its label as a tooltip.
pub view IconButton(label: Str, children: view(), ...button) {
  <button class="ghost icon" aria-label={label} data-tip={label} ...>children()</button>
}

// Each stage's main button takes the place of the last one's, so it ignores the second half of a
// double click.
pub view OnwardButton(on.press, children: view()) {
  <button class="primary" on.click={if event.click_count < 2 { on.press() }}>children()</button>
}
