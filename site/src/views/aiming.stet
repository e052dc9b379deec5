// Which of the board's lists a dragged piece would land in. Each list is drawn in a slot that has
// its index as `data-list`.
import browser
import extra/sortable
import extra/sortable/dragging { Point }
import ./chip { ChipFacts }

// A pointer that went down in a list, and how high that list was drawn.
data Press { pointer_id: Int, list: Size, height: F64 }

pub helper aim(board: sortable.board<ChipFacts, Text>) {
  var last_press: Press? = none
  var pointer = Point { x: 0.0, y: 0.0 }
  var under_pointer: Size? = none
  live press = if board.is_pressed { @last_press } else { none }

  // Away from the trailers and Unloaded, it's the piece's own. It's none unless a piece is pressed.
  pub live list: Size? =
    @press.map(press => @under_pointer else board.planned?.from.list else press.list)

  // The list that the piece left mustn't shrink, or the cards below would jump up and down under
  // the pointer as the gap came and went.
  pub fn least_height(list: Size) -> F64 {
    if @press is some(press) and press.list == list { press.height } else { 0.0 }
  }

  // By capturing, these hear the pointer before the board does.
  task listen {
    window.on_pointerdown(event => if not board.is_pressed { begin(event) }, capture: true)
    window.on_pointermove(
      event => if event.pointer_id == @press?.pointer_id { follow(event) },
      capture: true,
    )
  }

  fn begin(event: browser.PointerEvent) {
    slot = event.target?.as<Element>()?.closest("[data-list]") else return
    height = slot.get_bounding_client_rect().height
    @last_press = Press { pointer_id: event.pointer_id, list: index_of(slot), height }
    follow(event)
  }

  fn follow(event: browser.PointerEvent) {
    @pointer = Point { x: event.client_x, y: event.client_y }
    @under_pointer = list_at(@pointer)
  }

  // The page can also scroll or change under a pointer that's still.
  task watch {
    run while board.is_pressed

    loop {
      _ = await Window.next_frame()
      @under_pointer = list_at(@pointer)
    }
  }
}

// Returns the nearest list in the panel that's at this point, if that has any.
fn list_at(point: Point) -> Size? {
  panel = try document.elements_from_point(point.x, point.y).first_where(it => it.matches(".panel"))
  index_of(try panel.query_selector_all("[data-list]").min_by(slot => distance(slot, point.y)))
}

// A panel's slots are all as wide as each other. A layer's timber counts as part of it.
fn distance(slot: Element, y: F64) -> F64 {
  box = (slot.closest(".layer") else slot).get_bounding_client_rect()
  max(box.top - y, y - box.bottom)
}

fn index_of(slot: Element) -> Size {
  slot.get_attribute("data-list")?.to_int() else panic("a slot has its list's index")
}
