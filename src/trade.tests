fn two_pairs() -> Policy {
  Policy(4, group => (group & 0b0011) == 0b0011 or (group & 0b1100) == 0b1100)
}

test "two pairs that swap partners refute the policy" {
  expect Trade { approved: [0b0011, 0b1100], refused: [0b0101, 0b1010] }.refutes(two_pairs())
}

test "false evidence is rejected" {
  trade = each(
    Trade { approved: [], refused: [] },
    Trade { approved: [0b0011], refused: [0b0001, 0b0010] },
    Trade { approved: [0b0011, 0b1100], refused: [0b0101, 0b0010] },
    Trade { approved: [0b0011, 0b1100], refused: [0b0111, 0b1000] },
    Trade { approved: [0b0111, 0b1000], refused: [0b0101, 0b1010] },
    Trade { approved: [0b1_0011, 0b1100], refused: [0b1_0101, 0b1010] },
  )
  expect not trade.refutes(two_pairs())
}
