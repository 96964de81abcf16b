// Once a press has changed the screen or scrolled the page, the rest of a double press lands on
// something that the player hasn't seen. That's a stray, and it's stopped here before any part of
// the page hears it. Stet itself drops only clicks on controls, which leaves out the board and
// anything that's dragged.
//
// So a press is a stray if it repeats the one before, and the page has shifted since that one
// began. A finger's is found out at its pointerdown, and any other at its mousedown. From then
// until the next press, every event is stopped.
import browser

// A browser counts a finger's taps only as it lifts, and by then it may have turned a slice. So a
// touch that's this soon after the last, and this near it, is taken to be the next of them.
const double_tap_ms = 500.0
const double_tap_pixels = 30.0

data Press {
  // Where and when it began, and what the player could see there.
  x: F64,
  y: F64,
  time: F64,
  aimed_at: Element?,
  scroll: F64,
  // Whether the page had shifted under the press before this one, or that was a stray itself.
  follows_shift: Bool = false,
  is_stray: Bool = false,
}

var latest: Press? = none

pub fn stop_strays() {
  // These two find out whether the press is a stray.
  window.on_pointerdown(event => begin(event), capture: true)
  window.on_mousedown(event => recount(event), capture: true)

  // These only stop the rest of one. A click that's made by a key has no count, and is no press.
  window.on_pointermove(event => if event.buttons != 0 { stop_if_stray(event) }, capture: true)
  window.on_click(event => if event.detail > 0 { stop_if_stray(event) }, capture: true)
  window.on_dblclick(event => stop_if_stray(event), capture: true)
}

fn begin(event: browser.PointerEvent) {
  (x, y, time) = (event.client_x, event.client_y, event.time_stamp)
  var press = Press { x, y, time, aimed_at: control_at(x, y), scroll: window.scroll_y }
  if @latest is some(earlier) {
    is_repeat = event.pointer_type == "touch" and press.is_close_to(earlier)
    press.follows_shift = earlier.is_stray or earlier.has_shifted()
    press.is_stray = is_repeat and press.follows_shift
  }

  @latest = press
  stop_if_stray(event)
}

// A mousedown brings the browser's own count. On a busy page, a second touch can begin before the
// first has had its effect, so the page may have shifted only since then.
fn recount(event: MouseEvent) {
  press = @latest else return
  is_repeat = event.detail > 1
  if is_repeat and (press.follows_shift or press.has_shifted()) {
    @latest = Press { ..press, is_stray: true }
  }

  stop_if_stray(event)
}

fn stop_if_stray(event: Event) {
  if @latest?.is_stray != true { return }
  event.prevent_default()
  event.stop_immediate_propagation()
}

fn Press.is_close_to(self, earlier: Press) -> Bool {
  @time - earlier.time < double_tap_ms
    and (@x - earlier.x).hypot(@y - earlier.y) < double_tap_pixels
}

// Whether the page has scrolled since this press began, or has something else where it was aimed.
fn Press.has_shifted(self) -> Bool {
  window.scroll_y != @scroll or control_at(@x, @y)?.is_same_node(@aimed_at) != true
}

// A button stands for all that's in it, since its icon or its picture may be replaced.
fn control_at(x: F64, y: F64) -> Element? {
  element = try document.element_from_point(x, y)
  element.closest("a, button") else element
}
