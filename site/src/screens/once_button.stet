// A button that stays where it is and moves on to the next load, so that a second press by mistake
// would order or remove that one too. A double click, two quick presses or a held key act once.

// This is the usual limit for a double click.
const quick_press_ms = 500.0

pub view OnceButton(on.press, children: view(), ...button) {
  var last_press: F64? = none

  // A click that a key made has a count of 0, so the browser doesn't say which in a row it is.
  fn press(event: PointerEvent) {
    is_quick = @last_press is some(last) and event.time_stamp - last <= quick_press_ms
    @last_press = event.time_stamp
    if event.click_count == 1 or (event.click_count == 0 and not is_quick) { on.press() }
  }

  <button
    type="button"
    on.keydown={if event.repeat and event.key == "Enter" { event.prevent_default() }}
    on.click={press(event)}
    ...
  >
    children()
  </button>
}
