// A browser clicks for a finger only if it had the screen to itself, and even if it has slid a
// little way off the button. This mends both for every button, including those of the widgets.
import browser

// A hold button hears its own fingers, and would take a click for a second press.
const buttons = "button:not(.hold)"

// A finger that's down, and the button that it came down on.
data Finger { id: Int, button: browser.Element?, has_strayed: Bool = false, has_company: Bool }

var fingers: List<Finger> = []

// Whether the pointer that lifted last has been dealt with here, so that its click mustn't count.
var is_click_unwanted = false

// These come before any element's handlers, and hear the whole window.
pub fn listen() {
  window.on_pointerdown(event => land(event), capture: true)
  window.on_pointermove(event => slide(event), capture: true)
  window.on_pointerup(event => lift(event), capture: true)
  window.on_pointercancel(event => _ = forget(event), capture: true)
  window.on_click(event => drop_if_unwanted(event), capture: true)
}

fn land(event: browser.PointerEvent) {
  if event.pointer_type == "mouse" { return }

  for edit finger in @fingers { finger.has_company = true }
  has_company = not @fingers.is_empty()
  @fingers.push(Finger { id: event.pointer_id, button: button_under(event), has_company })
}

fn slide(event: browser.PointerEvent) {
  for edit finger in @fingers {
    if finger.id == event.pointer_id and button_under(event) != finger.button {
      finger.has_strayed = true
    }
  }
}

fn lift(event: browser.PointerEvent) {
  @is_click_unwanted = false
  finger = forget(event) else return
  button = finger.button else return
  is_tap = not finger.has_strayed and button_under(event) == button
  @is_click_unwanted = finger.has_company or not is_tap
  if is_tap and finger.has_company {
    index = document.query_selector_all(buttons).find(button) else panic("it's under the finger")
    Window.click_match(buttons, index)
  }
}

fn forget(event: browser.PointerEvent) -> Finger? {
  @fingers.remove(try @fingers.find_where(finger => finger.id == event.pointer_id))
}

// A click that no pointer made, such as a key's or the one above, has a `detail` of 0.
fn drop_if_unwanted(click: browser.PointerEvent) {
  if @is_click_unwanted and click.detail > 0 { click.stop_propagation() }
}

// There's none behind a dialog.
fn button_under(event: browser.PointerEvent) -> browser.Element? {
  document.element_from_point(event.client_x, event.client_y)?.closest(buttons)
}
