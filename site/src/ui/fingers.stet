// Two fingers that are on the screen at once make no click, so each has to be heard as it lifts.
import browser

var are_several = false

// The sheet calls this for every press, wherever it lands.
pub fn note_press(press: PointerEvent) {
  pointer = browser.event_of(press.handle)?.as<browser.PointerEvent>() else return
  @are_several = not pointer.is_primary
}

pub fn makes_no_click(lift: PointerEvent) -> Bool { lift.touch and @are_several }
