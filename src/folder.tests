// Several editors change one shop. Each is a process that takes one action and draws nothing, so
// that a run is short enough to try many orders, and every fault.
import io
import server/scenarios {
  check_all_or_nothing, check_concurrent, power_loss, read_file, run_command, start_command,
  write_file,
}
import ./app { App }
import ./samples { case_of, shop_of }
import ./shop { Standing }

const refused = 1
const busy = 2
const in_doubt = 3

// The operands are a job, an action, and some pieces, or a count of a's.
fn act() -> u8 {
  [job, action, operand] = Env.args() else panic("an action has three operands")
  var state = App.open(Folder { path: "shop" }, job) catch _ { return refused }
  if action == "tie" {
    io.make_folders("shop/jobs/{job}") catch _ { return refused }
    state.job.change(text => {
      text.cut()
      text.insert(operand)
    })

    state.tie_up(0)
  } else if action == "show" {
    Console.print(formats.shop_to_json(state.job.shop.value))
    return 0
  } else if action == "return" {
    state.release(standing(job, operand))
  } else {
    state.count_entry = "a {operand}"
    state.enter_counts(1)
  }

  match state.notice {
    some(:done(_)) => 0
    some(:refused(why)) if why.contains("it's busy") => io.report(busy, "busy")
    some(:in_doubt(_)) => io.report(in_doubt, "in doubt")
    else => io.report(refused, "refused")
  }
}

fn standing(job: Str, text: Str) -> Standing { Standing { job, ordinal: 1, pieces: case_of(text) } }

// Of its seven a's, five are free.
fn write_shop() {
  var current = shop_of([("Caslon", "aaaaaaa")])
  current.tie_up(standing("bill", "aa"))
  write_file("shop/shop.json", formats.shop_to_json(current))
}

fn saved_shop() -> Shop {
  formats.shop_from_json(read_file("shop/shop.json") else panic("the shop is gone"))
}

test "a tie-up and another change come one after the other, wherever either is paused"
    with scenarios {
  other = each("menu tie aa", "menu tie aaa", "menu count 4", "menu count 9", "bill return aa")
  is_tie_up_paused = each(true, false)
  scenarios.run(act, autostart: false, () => {
    write_shop()
    if is_tie_up_paused {
      check_concurrent("card tie aaa", other, busy: ["busy"])
    } else {
      check_concurrent(other, "card tie aaa", busy: ["busy"])
    }
  })
}

test "a return doesn't put back the type that its job is tying up meanwhile" with scenarios {
  scenarios.run(act, autostart: false, () => {
    write_shop()
    check_concurrent("bill return aa", "bill tie aaa", busy: ["busy"])
  })
}

test "a tie-up takes the place of the last one whole or not at all" with scenarios {
  scenarios.run(act, autostart: false, () => {
    write_shop()
    check_all_or_nothing("bill tie aaa", reads: ["bill show all"])
  })
}

fn is_kept(job: Str) -> Bool {
  saved = read_file("shop/jobs/{job}/copy.json") else return false
  not formats.job_from_json(saved).keeping.stretches().is_empty()
}

test "whatever fails, a tie-up that's done stays kept, and one that's refused keeps nothing"
    with scenarios {
  scenarios.run(act, autostart: false, () => {
    write_shop()
    code = simulate(() => start_command("card tie aa").wait_for_exit(1h))
    expect not is_kept("card") or (code != refused and code != busy)
    power_loss()
    expect is_kept("card") or code != 0
  })
}

const jobs: List<Text> = ["card", "menu", "poster"]

// Returns their exit codes.
fn tie_up_at_once() -> List<Int?> {
  jobs.map(job => start_command("{job} tie aa")).map(editor => editor.wait_for_exit(1h))
}

test "in any order, just two of three get the type, and they're the two who are told so"
    with scenarios {
  scenarios.run(act, autostart: false, () => {
    write_shop()
    var codes = simulate(only: [], tie_up_at_once)
    for at, job in jobs {
      expect saved_shop().standing.has(standing(job, "aa")) == (codes[at] == 0)
      if codes[at] == busy { codes[at] = run_command("{job} tie aa").exit_code }
    }

    expect codes.count(code => code == 0) == 2 and saved_shop().standing.size == 3
  })
}

test "whatever fails among three editors, no type is promised twice or forgotten" with scenarios {
  scenarios.run(act, autostart: false, () => {
    write_shop()
    codes = simulate(tie_up_at_once)
    before_loss = saved_shop()
    power_loss()
    expect codes.count(code => code == 0) <= 2 and saved_shop().standing.has(standing("bill", "aa"))
    for at, job in jobs {
      expect codes[at] != 0 or saved_shop().standing.has(standing(job, "aa"))
      expect codes[at] != refused or not before_loss.standing.has(standing(job, "aa"))
      expect codes[at] != busy or not before_loss.standing.has(standing(job, "aa"))
    }

    // An editor that died during its turn doesn't keep the others out.
    expect jobs.count(job => run_command("{job} tie aa").exit_code == 0) == 2
  })
}
