import ./pieces { fi }
import ./samples { case_of, lines_of }

test "a job that fits is one printing" {
  expect divide(lines_of("ab/ab"), case_of("aabb")) == [2]
  expect divide([], Tally.new()) == [0]
}

test "the type is used again in the next printing" {
  expect divide(lines_of("ab/ab/ab/b/a"), case_of("aabb")) == [2, 5]
  expect divide(lines_of("aa/a/aa"), case_of("aa")) == [1, 2, 3]
}

test "blank lines stay with the printing before them" {
  expect divide(lines_of("a///a/"), case_of("a")) == [3, 5]
}

test "single letters stand in for a joined piece before the job is divided" {
  expect divide(lines_of("{fi}/{fi}/{fi}"), case_of("{fi}fi")) == [2, 3]
}
