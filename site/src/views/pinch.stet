// Makes any two fingers zoom the table. Its frame does the zooming, but doesn't hear a press on
// track or a dot, since one finger there mustn't pan.
import browser
import ../rules/geometry { Point, point }
import ../state/handling

// `at` is in the window's pixels.
data Finger { at: Point, is_on_table: Bool }

var fingers = Map<Int, Finger>()

// These hear each event before anything else on the page does, for as long as `table` is drawn.
pub fn watch_fingers(table: Element) {
  document.on_pointerdown(event => if is_finger(event) { land(event, table) }, capture: true)
  document.on_pointermove(event => follow(event), capture: true)
  document.on_pointerup(event => lift(event), capture: true)
  document.on_pointercancel(event => lift(event), capture: true)
}

// That leaves out the events that `hand_over` makes.
fn is_finger(event: browser.PointerEvent) -> Bool {
  event.is_trusted and event.pointer_type == "touch"
}

fn land(event: browser.PointerEvent, table: Element) {
  // A finger that lifts from something that has gone from the page may not be heard.
  if event.is_primary { @fingers.clear() }
  @fingers[event.pointer_id] = Finger {
    at: point(event.client_x, event.client_y),
    is_on_table: table.contains(event.target?.as<Node>()),
  }

  if @fingers.size > 1 and @fingers.any((_, finger) => finger.is_on_table) {
    event.stop_propagation()
    handling.cancel_drag()
    hand_over(table.query_selector(".zoomable-frame") else panic("the table has no frame"))
  }
}

fn follow(event: browser.PointerEvent) {
  if edit @fingers.get(event.pointer_id) is some(finger) {
    finger.at = point(event.client_x, event.client_y)
  }
}

fn lift(event: browser.PointerEvent) {
  if is_finger(event) { _ = @fingers.swap_remove(event.pointer_id) }
}

// Has the frame forget any finger that it knew of, hear each one land where it is now, and follow
// it wherever it goes.
action hand_over(frame: Element) {
  queue if running

  for id, _ in @fingers { frame.set_pointer_capture(id) }
  for name in ["pointercancel", "pointerdown"] {
    for id, finger in copy @fingers {
      _ = await frame.dispatch_event(
        browser.PointerEvent(
          name,
          pointer_id: id,
          pointer_type: "touch",
          client_x: finger.at.x,
          client_y: finger.at.y,
          buttons: 1,
          bubbles: true,
        )
      )
    }
  }
}
