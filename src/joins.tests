test "a joined piece is used while it lasts, and then single letters are" {
  expect pick(Family { fi: 3 }, Family { f: 9, i: 9, fi: 2 }) == Family { f: 1, i: 1, fi: 2 }
}

test "an ffi is split so as to spare whichever letter is scarce" {
  wanted = Family { ffi: 1 }
  expect pick(wanted, Family { i: 1, ff: 1, fi: 1 }) == Family { i: 1, ff: 1 }
  expect pick(wanted, Family { f: 1, ff: 1, fi: 1 }) == Family { f: 1, fi: 1 }
  expect not is_enough(wanted, Family { ff: 1, fi: 1 })
}

test "the only ff goes to the group that has no other joined piece" {
  wanted = Family { ffi: 1, ffl: 1 }
  expect is_enough(wanted, Family { f: 1, i: 1, l: 1, ff: 1, fi: 1 })
  expect is_enough(wanted, Family { f: 1, i: 1, l: 1, ff: 1, fl: 1 })
}

test "a piece can't be cut up for its letters" {
  expect not is_enough(Family { f: 1, i: 1 }, Family { fi: 5, ffi: 5 })
}
