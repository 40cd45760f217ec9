// A button that ignores the second half of a double click. Use it where the first half could put
// the button under the pointer, or change what it does, as when Hint becomes Show me.
pub view OnceButton(on.press, children: view(), ...button) {
  <button ... on.click={if event.click_count < 2 { on.press() }}>
    children()
  </button>
}
