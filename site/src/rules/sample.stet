// A library to practice on. It's made by playing ten days through the real desk.
import ./basics { Day, KindId, MemberId, Period }
import ./commands { Request }
import ./desk { Desk }
import ./items { Inspection }
import ./kinds { Details, Picture }
import ./library { Library }
import ./records { Member }

table Person | full_name: Str  | contact: Str {
  amira      | "Amira Haddad"  | "555-0142"
  dev        | "Dev Patel"     | "dev@example.org"
  edith      | "Edith Moore"   | "555-0117"
  hal        | "Hal Lindqvist" | "555-0163"
  june       | "June Okafor"   | "june@example.org"
  marcus     | "Marcus Webb"   | "555-0128"
  noor       | "Noor Aziz"     | "noor@example.org"
  priya      | "Priya Nair"    | "555-0105"
  rosa       | "Rosa Delgado"  | "555-0191"
  sam        | "Sam Rivers"    | "555-0176"
  tomas      | "Tomás Silva"   | "tomas@example.org"
  wen        | "Wen Zhao"      | "555-0134"
}

table Tool | title: Str         | picture: Picture | days: Period | count: Int | pieces: Str {
  drill    | "Cordless drill"   | :drill           | 7            | 3          | "Battery,Charger,Bit set,Case"
  washer   | "Pressure washer"  | :washer          | 4            | 2          | "Hose,Wand,Nozzles"
  ladder   | "Step ladder"      | :ladder          | 5            | 2          | "Paint tray"
  saw      | "Circular saw"     | :saw             | 7            | 2          | "Rip fence,Blade key"
  mower    | "Lawn mower"       | :mower           | 3            | 1          | "Grass box,Safety key"
  sander   | "Orbital sander"   | :sander          | 7            | 2          | "Dust bag"
  barrow   | "Wheelbarrow"      | :wheelbarrow     | 7            | 2          | ""
  roller   | "Paint roller kit" | :roller          | 7            | 2          | "Pole,Tray,Drop cloth"
  sockets  | "Socket set"       | :toolbox         | 7            | 2          | "Ratchet,Extension bar"
  spade    | "Garden spade"     | :spade           | 14           | 3          | ""
  axe      | "Splitting axe"    | :axe             | 7            | 1          | "Sheath"
  tent     | "Family tent"      | :tent            | 10           | 1          | "Poles,Pegs,Rain fly"
}

// Ids are given out in order, to the members first.
fn who(person: Person) -> MemberId { MemberId(1 + Int(person)) }
fn Tool.id(self) -> KindId { KindId(1 + Person.all.size + Int(self)) }

fn Tool.piece_list(self) -> List<Text> {
  var found = List<Text>()
  for piece in @pieces.split(',') {
    if not piece.is_empty() { found.push(piece) }
  }

  found
}

// What happened, and how many days ago.
fn story(today: Day) -> List<(Int, Tool, Request)> {
  [
    (10, :saw, :lend(1, who(:hal))),
    (7, :drill, :lend(1, who(:tomas))),
    (6, :tent, :lend(1, who(:dev))),
    (5, :drill, :lend(2, who(:edith))),
    (5, :drill, :lend(3, who(:sam))),
    (5, :washer, :lend(1, who(:wen))),
    (5, :ladder, :lend(1, who(:amira))),
    (5, :drill, :join(who(:marcus))),
    (4, :drill, :join(who(:hal))),
    (4, :drill, :join(who(:priya))),
    (4, :ladder, :lend(2, who(:dev))),
    (4, :sander, :lend(1, who(:rosa))),
    (3, :washer, :lend(2, who(:june))),
    (3, :washer, :join(who(:rosa))),
    (3, :washer, :join(who(:amira))),
    (3, :washer, :take_back(1, who(:wen), Inspection { found: Tool.washer.piece_list() })),
    (3, :washer, :mark_told(who(:rosa), true)),
    (3, :saw, :lend(2, who(:noor))),
    (2, :drill, :pause(who(:marcus), today + 6)),
    (2, :drill, :join(who(:june))),
    (2, :drill, :take_back(3, who(:sam), Inspection { found: ["Battery", "Bit set", "Case"] })),
    (2, :washer, :join(who(:priya))),
    (2, :ladder, :join(who(:sam))),
    (2, :tent, :join(who(:rosa))),
    (1, :drill, :join(who(:wen))),
    (1, :ladder, :join(who(:june))),
    (
      1,
      :saw,
      :take_back(2, who(:noor), Inspection {
        found: Tool.saw.piece_list(),
        fault: "Blade guard sticks",
      }),
    ),
    (1, :saw, :join(who(:tomas))),
    (1, :barrow, :lend(1, who(:priya))),
    (0, :ladder, :take_back(1, who(:amira), Inspection { found: Tool.ladder.piece_list() })),
  ]
}

pub fn practice_library(today: Day) -> Library {
  var made = Library { desk: Desk(today - 30) }
  for person in Person.all {
    made.apply(:add_member(Member { name: person.full_name, contact: person.contact }))
  }

  for tool in Tool.all {
    details = Details { name: tool.title, picture: tool.picture, loan_days: tool.days }
    made.apply(:add_kind(details, tool.piece_list(), tool.count))
  }

  for (days_ago, tool, request) in story(today) {
    made.apply(:turn_to(today - days_ago))
    made.apply(:for_kind(tool.id(), request))
  }

  made
}
