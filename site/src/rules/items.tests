fn drill() -> Item { Item { pieces: ["Battery", "Charger", "Case"] } }

test "a complete copy goes on the shelf, in whatever order its pieces were checked off" {
  expect drill().place_after(Inspection { found: ["Case", "Battery", "Charger"] }, 5) == :shelf
  expect Item { pieces: [] }.place_after(Inspection { found: [] }, 5) == :shelf
}

test "a stray piece doesn't make up for a missing one" {
  place = drill().place_after(Inspection { found: ["Battery", "Case", "Pencil"] }, 5)
  expect place == :repair(Repair { since: 5, missing: ["Charger"], fault: none })
}

test "a complete copy with a fault goes for repair" {
  place = drill().place_after(Inspection { found: drill().pieces, fault: "Smokes" }, 5)
  expect place == :repair(Repair { since: 5, missing: [], fault: "Smokes" })
}

test "a loan isn't overdue until the day after it's due" {
  loan = Loan { member: MemberId(1), since: 0, due: 7 }
  expect not loan.is_overdue(7) and loan.is_overdue(8)
}
