// Drops the second half of a double tap or click, if the first has put other controls in that
// place. Stet drops only some such clicks, and a slider, the dial or a green acts before any click.
import browser
import ./rules/vector { Vector }

const pause = 500ms

// How many pixels from the first press still count as the same place.
const fingers_reach = 32.0
const mouses_reach = 8.0

data Click { control: Element, event: MouseEvent }

// It's none once the pause is over.
var latest: Click? = none

// Whether the latest press was a second one, whose every event is to be dropped.
var is_dropping = false

// These listeners hear a press before any control does.
pub fn listen() {
  document.on_pointerdown(event => begin(event), capture: true)

  // A slider follows the mouse or the touch, whatever has become of the pointer's event.
  document.on_mousedown(event => if @is_dropping { drop(event) }, capture: true)
  document.on_touchstart(event => if @is_dropping { drop(event) }, capture: true, passive: false)
  document.on_click(event => hear_click(event), capture: true)
}

fn hear_click(click: MouseEvent) {
  is_from_key = click.detail == 0
  if is_from_key { return }
  if @is_dropping { return drop(click) }
  control = click.target_element?.closest("button, dialog") else return
  remember(Click { control, event: click })
}

action remember(click: Click) {
  restart if running

  @latest = click
  await sleep(pause)
  @latest = none
}

fn begin(press: browser.PointerEvent) {
  @is_dropping = @latest is some(first) and repeats(first, press)
  if @is_dropping { press.stop_propagation() }
}

fn repeats(first: Click, press: browser.PointerEvent) -> Bool {
  if press.button != 0 { return false }
  reach = if press.pointer_type == "mouse" { mouses_reach } else { fingers_reach }
  has_given_way(first.control, press) and (place(press) - place(first.event)).length() <= reach
}

// It has gone, or the press is on a dialog that has opened over it.
fn has_given_way(control: Element, press: Event) -> Bool {
  not control.is_connected
    or (press.target_element?.closest("dialog") is some(dialog) and not dialog.contains(control))
}

fn place(event: MouseEvent) -> Vector { Vector { x: event.client_x, y: event.client_y } }

fn drop(event: Event) {
  event.prevent_default()
  event.stop_propagation()
}
