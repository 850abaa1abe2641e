// Which copies are on file, and which are in repair.
part of promises

// A copy that's been checked over is in repair just when it has a fault or a piece wasn't found.
// Its note then has that fault and those pieces.
pub spec fn was_sorted(
  before: Records,
  after: Records,
  id: KindId,
  number: Int,
  seen: Inspection,
) -> Bool {
  before.item(id, number) is some(item)
    and after.item(id, number) is some(checked)
    and is_sorted(item, seen, checked)
}

pub spec fn is_sorted(item: Item, seen: Inspection, checked: Item) -> Bool {
  is_sound = seen.fault is none and every piece in item.pieces { seen.found.has(piece) }
  :repair(repair) = checked.place else return is_sound
  not is_sound and repair.fault == seen.fault and every piece: Text {
    repair.missing.has(piece) == (item.pieces.has(piece) and not seen.found.has(piece))
  }
}

// A copy stays in repair until it's checked over, or leaves the library for good.
pub spec fn no_repair_was_skipped(before: Records, after: Records, command: Command) -> Bool {
  every id, kind in before.kinds {
    if after.kinds.get(id) is some(later) {
      has_repairs_after(kind, request_for(command, id), later)
    }
  }
}

pub spec fn has_repairs_after(before: Kind, request: Request?, after: Kind) -> Bool {
  every number, item in before.stock.items {
    if item.place is :repair(repair) and after.stock.items.get(number) is some(later) {
      match request {
        some(:inspect(which, _)) if which == number => true
        // Listing a piece doesn't find it.
        some(:set_pieces(which, listed)) if which == number => later.place is :repair(kept)
          and kept.fault == repair.fault
          and every piece: Text {
            was_found = item.pieces.has(piece) and not repair.missing.has(piece)
            kept.missing.has(piece) == (listed.has(piece) and not was_found)
          }
        else => later.place == item.place
      }
    }
  }
}

// A copy stays on file just until it's retired or its tool is removed, and keeps its list of pieces
// until that's changed.
pub spec fn no_copy_was_lost(before: Records, after: Records, command: Command) -> Bool {
  every id, kind in before.kinds {
    match after.kinds.get(id) {
      some(later) =>
        command != :remove_kind(id) and has_copies_after(kind, request_for(command, id), later)
      none => command == :remove_kind(id)
    }
  }
}

pub spec fn has_copies_after(before: Kind, request: Request?, after: Kind) -> Bool {
  every number, item in before.stock.items {
    pieces = after.stock.items.get(number)?.pieces
    match request {
      some(:retire(which)) if which == number => pieces is none
      some(:set_pieces(which, listed)) if which == number => pieces == listed
      else => pieces == item.pieces
    }
  }
}

// The new copies are just those that were asked for, with their pieces, and no copy is taken out of
// use for repair unless it's the one being checked.
pub spec fn stocked_as_asked(before: Records, after: Records, command: Command) -> Bool {
  every id, kind in after.kinds {
    if before.kinds.get(id) is some(earlier) {
      is_stocked_after(earlier, request_for(command, id), kind)
    } else {
      command is :add_kind(_, pieces, count)
        and every number: Int { kind.stock.items.has(number) == (1 <= number <= count) }
        and every _, item in kind.stock.items {
          item.pieces == pieces and item.place is not :repair(_)
        }
    }
  }
}

pub spec fn is_stocked_after(before: Kind, request: Request?, after: Kind) -> Bool {
  (earlier, later) = (before.stock.items, after.stock.items)
  (request is not some(:add_item(_)) or any number, _ in later { not earlier.has(number) })
    and every number, item in later {
      if earlier.get(number) is some(was) {
        item.place is not :repair(_)
          or was.place is :repair(_)
          or (request is some(:take_back(which, _, _) | :inspect(which, _)) and which == number)
      } else {
        request is some(:add_item(pieces))
          and item.pieces == pieces
          and item.place is not :repair(_)
          and every other, _ in later { other == number or earlier.has(other) }
      }
    }
}
