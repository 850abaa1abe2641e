// What "Next up" promises. Only claims use these.
import ./kinds { Kind }
import ./promises { is_next_up }
import ./records { Records }

// Any copy that has just come free is set aside for the member who was next up.
pub spec fn was_served(before: Records, after: Records) -> Bool {
  every id, later in after.kinds {
    if before.kinds.get(id) is some(earlier) {
      every at, wait in earlier.line.waits {
        every number, item in later.stock.items {
          if is_next_up(before, earlier, at) and came_free(earlier, later, number) {
            item.place is :set_aside(hold) and hold.member == wait.member
          }
        }
      }
    }
  }
}

// Whether a copy is on the shelf, or is set aside for someone who didn't have it before.
spec fn came_free(earlier: Kind, later: Kind, number: Int) -> Bool {
  match later.stock.items.get(number)?.place {
    some(:shelf) => true
    some(:set_aside(hold)) => earlier.stock.items.get(number)?.place.holder() != hold.member
    else => false
  }
}
