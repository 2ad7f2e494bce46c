import ./rulebook

// The groups that meet line 4 are alike, but one of them also meets line 3.
fn office() -> Rulebook {
  rulebook.parse("""
    approvers: A, B, C, D, E, F
    clerks = B, C
    approve: A and C
    approve: A and one clerk
    approve: D and E
    approve: D, E and F
    """)
}

test "a line works only if every group that meets it passes" {
  expect working_lines(office(), Points { weights: [3, 1, 1, 1, 1, 0], threshold: 4 }) == [3, 4]
  expect working_lines(office(), Points { weights: [0, 0, 0, 1, 1, 0], threshold: 2 }) == [5, 6]
  expect working_lines(office(), Points { weights: [1, 1, 1, 1, 1, 0], threshold: 5 }) == []
}

test "groups that are alike share a row, which has the first one's line" {
  expect shortfalls(office(), Points { weights: [1, 1, 1, 1, 1, 0], threshold: 4 }) == [
    Shortfall { group: 0b00011, line_number: 4, others_like_it: 1, to_add: 0b01100 },
    Shortfall { group: 0b11000, line_number: 5, others_like_it: 0, to_add: 0b00011 },
  ]
}

test "the people to add are those with the most points, and then the earliest" {
  found = Points { weights: [1, 2, 2, 5, 5, 0], threshold: 10 }
  expect fewest_to_add(office(), found, 0b00011) == 0b11000
  expect fewest_to_add(office(), found, 0b01001) == 0b10000
  expect fewest_to_add(office(), found, 0b00111) == 0b01000
}

test "someone who never matters isn't said to have lost a say" {
  expect silenced(office(), Points { weights: [0, 0, 0, 1, 1, 0], threshold: 2 }) == 0b00111
  expect silenced(office(), Points { weights: [3, 1, 1, 1, 1, 0], threshold: 4 }) == 0
}
