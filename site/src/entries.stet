// Ends what's being typed in a field when a finger picks something up.
import browser

// A mouse leaves a field as it's pressed, but a finger only as a tap ends, and never in a drag. By
// then the field may have given way to another screen's, so this hears the press before the piece.
pub fn end_when_a_piece_is_touched(stage: Element) {
  stage.on_pointerdown(event => {
    is_on_piece = event.target?.as<Element>()?.closest(".piece") is not none
    if event.pointer_type == "touch" and is_on_piece { leave_field() }
  }, capture: true)
}

action leave_field() {
  overlap if running

  field = document.active_element?.as<HTMLInputElement>() else return
  field.blur()

  // A handler's own blur sends the entry, but gets no notice for text that isn't a valid value.
  _ = await field.dispatch_event(FocusEvent("focusout", bubbles: true))
}
