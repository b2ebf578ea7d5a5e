import ./fixtures { after_stages }

fn refusal(tour: Tour, line: Str) -> Text {
  _ = parse(tour, line) catch e { return e.reason }
  "accepted"
}

test "orders take names, initials and groups of riders" {
  tour = Tour(1, 1)
  expect parse(tour, "  LEAD Eklund*, f  ") == :act(:give(:lead, [4, 5], none))
  expect parse(tour, "guard helpers b") == :act(:give(:guard, [1, 2, 3, 4, 5, 6], none))
  expect parse(tour, "sit all") == :act(:give(:sit, [0, 1, 2, 3, 4, 5, 6], none))
  expect parse(tour, "leader g") == :act(:make_leader(6))
}

test "a marker's man is named as any rider is" {
  tour = Tour(3, 1)
  simonet = find_rider(tour, "simonet")
  expect parse(tour, each("mark c d on simonet", "MARK Costa*, d ON Sim", "mark c d c on, sim*"))
    == :act(:give(:mark, [2, 3], simonet))
  expect parse(tour, "mark helpers on sim") == :act(:give(:mark, [1, 2, 3, 4, 5, 6], simonet))
  expect parse(tour, "mark all on sim") == :act(:give(:mark, [0, 1, 2, 3, 4, 5, 6], simonet))
}

test "an empty line rides on" {
  tour = Tour(1, 1)
  expect parse(tour, "") == :act(:go(none))
  expect parse(tour, "go 12") == :act(:go(12))
  expect parse(tour, "auto") == :act(:auto(none))
}

test "a refusal says what's wrong" {
  tour = Tour(1, 1)
  expect refusal(tour, "push") == "Say who, as in 'push costa duval' or 'push helpers'."
  expect refusal(tour, "push b xavier") == "There's no rider called 'xavier'."
  expect refusal(tour, "ease haas") == "Haas doesn't ride for you."
  expect refusal(tour, "leader h") == "More than one rider's name starts with 'h'."
  expect refusal(tour, "guard all") == "Arden is your leader, and can't guard himself."
  expect refusal(tour, "pedal") == "Say again? 'help' lists the orders."
  expect refusal(tour, each("results", "standings", "times a")) == "No stage has finished yet."

  miles = each("0", "-3", "2.5", "99999999999999999999")
  expect refusal(tour, "go {miles}") == "'{miles}' isn't a number of miles."
}

test "only finished stages have results" {
  tour = after_stages(2)
  expect parse(tour, "results") == :look(:results(1))
  expect parse(tour, "results 1") == :look(:results(0))
  expect refusal(tour, each("results 0", "results 3")) == "Give a stage from 1 to 2."
}

test "after the tour, there's only looking" {
  tour = after_stages(7)
  expect refusal(tour, each("", "auto", "push a", "status", "route"))
    .starts_with("The tour is over")
  expect parse(tour, "standings") == :look(:standings)
}
