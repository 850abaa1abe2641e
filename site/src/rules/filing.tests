import ./commands { Command }
import ./helpers { ann, ask, bo, busy_desk, complete, cy, drill, ladder, place_of, small_desk }
import ./items { Hold, Inspection, Repair }

test "a record that a loan or a wait depends on can't be removed" {
  var desk = busy_desk()
  expect desk.apply(:remove_member(ann)) fails :member_is_active
  expect desk.apply(:remove_member(bo)) fails :member_is_active
  expect desk.apply(:remove_kind(drill)) fails :kind_is_wanted
  expect ask(edit desk, drill, [:retire(1)]) fails :not_in_library
  desk.apply(:remove_kind(ladder))
  expect desk.records.kinds.keys() == [drill]
}

test "a member can keep their own name, but can't take another's" {
  var desk = small_desk()
  desk.apply(:change_member(ann, Member { name: "Ann", contact: "555-0100" }))
  expect desk.apply(:change_member(ann, Member { name: "bo" })) fails :name_taken
}

test "a new copy goes straight to the line, and a retired one's number isn't used again" {
  var desk = busy_desk()
  ask(edit desk, drill, [:add_item([]), :retire(2), :add_item([])])
  expect desk.records.kinds[drill].stock.items.keys() == [1, 3]
  expect place_of(desk, drill, 3).holder() == bo
}

test "a suspended member is passed over, and can't renew" {
  var desk = busy_desk()
  ask(edit desk, ladder, [:lend(1, bo)])
  desk.apply(:turn_to(1))
  desk.apply(:change_member(bo, Member { name: "Bo", is_suspended: true }))
  ask(edit desk, drill, [:take_back(1, ann, complete()), :mark_told(cy, true)])
  expect place_of(desk, drill, 1) == :set_aside(Hold { member: cy, until: 4, is_told: true })
  expect ask(edit desk, ladder, [:renew(1, bo)]) fails :suspended
}

test "a piece is missing from when it's listed until it's struck off, and the copy stays in repair" {
  var desk = busy_desk()
  ask(edit desk, drill, [:take_back(1, ann, Inspection { found: [] }), :set_pieces(1, ["Cord"])])
  expect place_of(desk, drill, 1) == :repair(Repair { since: 0, missing: ["Cord"], fault: none })
  ask(edit desk, drill, [:set_pieces(1, [])])
  expect place_of(desk, drill, 1) == :repair(Repair { since: 0, missing: [], fault: none })
}

type Word = al | bo | albo

table Gap  | text: Str {
  one      | " "
  two      | "  "
  tab      | "\t"
  no_break | "\u{a0}"
  thin     | "\u{2009} "
  wide     | "\u{3000}"
}

data Spelling { first: Word, rest: List<(Gap, Word)>, is_upper: Bool } where rest.size <= 2

fn Spelling.words(self) -> List<Word> { [@first] + @rest.map(((_, word)) => word) }

fn Spelling.name(self) -> Text {
  name = "X{@first.name}{@rest.map(((gap, word)) => "{gap.text}{word.name}").join("")}"
  if @is_upper { name.upper_ascii() } else { name }
}

test "a name is taken just when another has the same words, however they're spaced" (
  spellings: List<Spelling>,
) {
  var desk = small_desk(), taken = List<List<Word>>()
  for spelling in spellings {
    (member, details) = (Member { name: spelling.name() }, Details { name: spelling.name() })
    is_taken = taken.has(spelling.words())
    for command in [Command.change_member(ann, member), :change_kind(drill, details)] {
      var trial = copy desk
      if is_taken { expect trial.apply(command) fails :name_taken } else { trial.apply(command) }
    }

    for command in [Command.add_member(member), :add_kind(details, [], 1)] {
      if is_taken { expect desk.apply(command) fails :name_taken } else { desk.apply(command) }
    }

    taken.push(spelling.words())
  }
}

test "one of an older pair can change its details, or take a new name, but not the other's" {
  var records = small_desk().records
  records.members[ann].name = "Bo  Li"
  records.members[bo].name = "Bo Li"
  records.kinds[drill].details.name = "Step  ladder"
  records.kinds[ladder].details.name = "Step ladder"
  change_member(edit records, ann, Member { name: "Bo  Li", is_suspended: true })
  change_kind(edit records, ladder, Details { name: "Step ladder", loan_days: 9 })
  expect change_member(edit records, ann, Member { name: "Bo Li" }) fails :name_taken
  expect change_kind(edit records, ladder, Details { name: "step ladder" }) fails :name_taken
  change_kind(edit records, ladder, Details { name: "Tall ladder" })
  change_kind(edit records, drill, Details { name: "Step ladder" })
}
