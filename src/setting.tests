import ./samples { case_of, groups_of }

test "the last piece can be used, and the shortage is at the one after it" {
  expect first_short_group(groups_of("banana"), case_of("aaabnn")) is none
  expect first_short_group(groups_of("banana"), case_of("aabnn")) == 5
  expect first_short_group([], Tally.new()) is none
}

test "capitals and other typefaces don't stand in" {
  expect first_short_group(groups_of("aA"), case_of("aa")) == 1
  expect first_short_group(groups_of("a", face: 2), case_of("aa")) == 0
}

test "running out of a joined piece is a shortage only when its letters run out too" {
  expect first_short_group(groups_of("{fi}{fi}"), case_of("{fi}fi")) is none
  expect first_short_group(groups_of("{fi}{fi}i"), case_of("{fi}fi")) == 2
}

test "a later letter can change how an earlier group is split" {
  free = case_of("{ff}{fi}fi")
  expect first_short_group(groups_of("{ffi}i"), free) is none
  expect first_short_group(groups_of("{ffi}f"), free) is none
  expect first_short_group(groups_of("{ffi}fi"), free) == 2
}

test "the pieces that are picked use joined letters while they last" {
  forme = Forme.of(groups_of("{fi}n{fi}n{ffl}"))
  expect forme.pick(case_of("{fi}{ff}nnnfffiiilll")) == case_of("{fi}nfin{ff}l")
  expect forme.pick(case_of("nnfffii")) == case_of("finfinffl")
}
