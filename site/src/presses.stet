// No move can be undone, so a second click or tap in one place mustn't play whichever move has come
// under it. Each button that plays a move names it in its `data-move`.
//
// This stops no key, and no first press. The one place where those are held back is just after
// dawn, for a shorter time, by `guard_dawn` in game.stet.
import browser
import page { Rect }

// Two presses this close together may have been meant for the same thing.
const max_pause = 1s
const max_drift_pixels = 30.0

// A move, and where its button was in the window.
data Offer { move: Text, box: Rect }

// A click or a tap, and the moves that were on offer as it began.
data Press { time: MonotonicTime, x: F64, y: F64, offers: List<Offer> }

var offers: List<Offer> = []

// The latest press comes last, after those that led up to it in the same place.
var presses: List<Press> = []

// A disabled button gets no click, so a press is known by its pointer.
pub fn watch() {
  window.on_pointerdown(event => @offers = offers_at(event), capture: true)
  window.on_pointerup(event => if event.button == 0 { record(event) }, capture: true)
  window.on_click(event => if is_stray(event) { event.stop_propagation() }, capture: true)
}

fn enclosing(event: browser.PointerEvent, selector: Str) -> browser.Element? {
  event.target?.as<browser.Element>()?.closest(selector)
}

fn offer_of(button: browser.Element) -> Offer {
  box = button.get_bounding_client_rect()
  Offer {
    move: button.get_attribute("data-move") else panic("the button was found by its move"),
    box: Rect { x: box.x, y: box.y, width: box.width, height: box.height },
  }
}

// A button that's behind a dialog or a tooltip isn't on offer.
fn offers_at(event: browser.PointerEvent) -> List<Offer> {
  if enclosing(event, "dialog, [role=tooltip]") is not none { return [] }
  document.query_selector_all("[data-move]").map(button => offer_of(button))
}

fn record(event: browser.PointerEvent) {
  press = Press { time: Clock.monotonic(), x: event.client_x, y: event.client_y, offers: @offers }
  @presses.retain(earlier => press.repeats(earlier))
  @presses.push(press)
}

fn Press.repeats(self, earlier: Press) -> Bool {
  @time - earlier.time <= max_pause and (@x - earlier.x).hypot(@y - earlier.y) <= max_drift_pixels
}

// Whether a click is on a move's button that wasn't there for an earlier press in that place.
fn is_stray(click: browser.PointerEvent) -> Bool {
  pressed = offer_of(enclosing(click, "[data-move]") else return false)
  latest = @presses.last() else return false

  // A click that's made by a key or by a screen reader isn't the latest press.
  if click.detail == 0 or Clock.monotonic() - latest.time > max_pause { return false }
  earlier = @presses[..@presses.size - 1]
  earlier.any(press => not press.offers.any(offer => offer.was_there(pressed, latest)))
}

// A tap can count for a button that it just misses, so one that hasn't moved needn't be under it.
fn Offer.was_there(self, pressed: Offer, press: Press) -> Bool {
  is_under = 0.0 <= press.x - @box.x <= @box.width and 0.0 <= press.y - @box.y <= @box.height
  @move == pressed.move and (@box == pressed.box or is_under)
}
