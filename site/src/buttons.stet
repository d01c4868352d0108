// A button that shows only an icon, and gives its label as a tooltip.
pub view IconButton(label: Str, children: view(), ...button) {
  <button class="ghost icon" aria-label={label} data-tip={label} ...>children()</button>
}

// The buttons at the foot of each stage take the place of the last one's, so they ignore the second
// half of a double click.
pub view OnwardButton(on.press, children: view(), is_primary: Bool = true) {
  <button class.primary={is_primary} on.click={if event.click_count < 2 { on.press() }}>
    children()
  </button>
}
