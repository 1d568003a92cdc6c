import ./samples { case_of, manuscript_of, shop_of }
import ./shop { Standing }

test "the plan follows the copy as it's typed" {
  var job = Job.new("poster", Manuscript {}, shop_of([("Caslon", "ab"), ("Gill", "a")]))
  job.change(typing => typing.insert("a b\na"))
  expect job.plan.printings.size == 2 and job.cursor_line() == 1
  job.change(typing => typing.assign(2))
  expect job.plan.flagged_lines() == [0]
  job.change(typing => typing.undo())
  expect job.plan.flagged_lines() == []
}

test "the plan leaves out what other jobs have tied up, but not the job's own" {
  var current = shop_of([("Caslon", "aaa")])
  var job = Job.new("poster", manuscript_of("a\na\na"), current)
  current.tie_up(Standing { job: "poster", ordinal: 1, pieces: case_of("a") })
  job.set_shop(current)
  expect job.plan.printings.size == 1
  current.tie_up(Standing { job: "menu", ordinal: 1, pieces: case_of("aa") })
  job.set_shop(current)
  expect job.plan.printings.size == 3
}
