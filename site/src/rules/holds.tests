import ./helpers { ann, bo, cy, everyone }
import ./kinds { Details }

fn drills(count: Int) -> Kind {
  var kind = Kind { details: Details { name: "Drill" } }
  for _ in 0..count { kind.stock.add([]) }
  for member in [ann, bo, cy] { kind.line.join(member, 0) }
  kind
}

fn holders(kind: Kind) -> List<MemberId> {
  kind.stock.items.values().filter_map(item => item.place.holder())
}

test "copies go to the front of the line, one each" {
  var two = drills(2), five = drills(5)
  offer(edit two, everyone(), 3)
  offer(edit five, everyone(), 3)
  offer(edit five, everyone(), 3)
  expect holders(two) == [ann, bo] and holders(five) == [ann, bo, cy]
}

test "a copy passes over those who are paused or not in good standing" {
  var kind = drills(2)
  kind.line.set_pause(ann, :until_resumed)
  offer(edit kind, Set.of([ann, cy]), 3)
  expect holders(kind) == [cy] and kind.stock.first_on_shelf() == 2
}

test "a hold lasts through its last day, and then passes down the line" {
  var kind = drills(1)
  for (today, holder) in [(0, ann), (3, ann), (4, bo), (7, bo), (8, cy)] {
    pause_no_shows(edit kind, today)
    release(edit kind, today)
    offer(edit kind, everyone(), today + 3)
    expect holders(kind) == [holder]
  }

  expect kind.line.waits[0].pause == :missed_pickup(3)
}
