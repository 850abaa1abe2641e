import ./basics { KindId, MemberId }
import ./commands { Request }
import ./desk { Desk }
import ./items { Inspection, Place }
import ./kinds { Details }
import ./records { Member }

pub const ann = MemberId(1)
pub const bo = MemberId(2)
pub const cy = MemberId(3)
pub const di = MemberId(4)
pub const drill = KindId(5)
pub const ladder = KindId(6)

pub fn everyone() -> Set<MemberId> { Set.of([ann, bo, cy, di]) }

// On day 0 there are four members, one drill that's lent for 7 days, and two ladders lent for 2.
pub fn small_desk() -> Desk {
  var desk = Desk(0)
  for name in ["Ann", "Bo", "Cy", "Di"] { desk.apply(:add_member(Member { name })) }
  desk.apply(:add_kind(Details { name: "Drill" }, ["Battery"], 1))
  desk.apply(:add_kind(Details { name: "Ladder", loan_days: 2 }, [], 2))
  desk
}

// The same, where Ann has the drill, and Bo, Cy and Di are waiting for it.
pub fn busy_desk() -> Desk {
  var desk = small_desk()
  ask(edit desk, drill, [:lend(1, ann), :join(bo), :join(cy), :join(di)])
  desk
}

pub fn ask(edit desk: Desk, kind: KindId, requests: [Request]) {
  for request in requests { desk.apply(:for_kind(kind, request)) }
}

pub fn complete() -> Inspection { Inspection { found: ["Battery"] } }

pub fn place_of(desk: Desk, kind: KindId, number: Int) -> Place {
  desk.records.kinds[kind].stock.items[number].place
}
