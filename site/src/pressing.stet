// Keeps the page still while it's being pressed.
//
// A field's entry comes as the pointer goes down elsewhere. If it were used then, what's pressed
// could move or go before the pointer came up, and the click would be lost.
import browser

var is_pressed = false
var waiting_entries = 0

// A finger's tap has mouse events too, which come after it has lifted.
task watch_presses {
  window.on_pointerdown(event => begin(event), capture: true)
  window.on_mousedown(event => begin(event), capture: true)
  window.on_pointerup(_ => finish(), capture: true)
  window.on_pointercancel(_ => finish(), capture: true)
  window.on_mouseup(_ => finish(), capture: true)
}

// A slider, a select and the browser's own menu act as they're pressed, so they don't need a click.
fn begin(event: MouseEvent) {
  finish.stop()
  acts_at_once = event.target?.as<Element>()?.closest("select, [type=range]") is not none
  @is_pressed = event.button == 0 and not acts_at_once
}

action finish() {
  restart if running

  // The click comes just after the release, and before any timer.
  await sleep(0ms)
  @is_pressed = false
}

// Every field that's typed in needs one of these, or it will lose clicks. The field shows `shown`,
// and passes its entry to `enter`, which runs `on.use` once any click under way has landed.
pub helper typed_field<T: Copy + Owned>(current: T, on.use: T) {
  var waiting: T? = none
  pub live shown: T = @waiting else current

  pub fn enter(entry: T) {
    @waiting = entry
    @waiting_entries += 1
    await until not @is_pressed
    @waiting_entries -= 1

    // Awaiting this uses the entry even if the click has taken its field away.
    await on.use(entry)
    @waiting = none
  }
}

// A click that takes figures off the page has to wait for the entry that it held back.
pub fn wait_for_entries() { await until @waiting_entries == 0 }
