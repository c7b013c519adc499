// A browser reports one move for each frame, which would make a polygon of a quick circle.
import browser

// Every position that the pointer has had since its last event, ending with this one.
pub fn moves_in(event: PointerEvent) -> List<PointerEvent> {
  whole = browser.event_of(event.handle)?.as<browser.PointerEvent>() else return [event]

  // An older browser hasn't got this, and nor has a page that isn't served securely.
  parts = whole.get_coalesced_events() catch _ { return [event] }
  if parts.size < 2 { return [event] }
  parts.map(part => PointerEvent {
    ..event,
    x: event.x + part.client_x - event.client_x,
    y: event.y + part.client_y - event.client_y,
  })
}
