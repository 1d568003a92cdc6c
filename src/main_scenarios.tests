// Locks, crashes, failing disks and backlogs of keys. These tests run the real main, often several
// times at once, on one simulated disk.
import file_details
import io
import tasks
import extra/tui
import server/scenarios {
  HostProcess, becomes_true, main_host, read_file, run_command, set_disk_fault, start_command,
  write_file,
}
import ./formats
import ./keyboard { ask_depth, backspace, escape, print, quit, select_all, undo }
import ./letters
import ./main
import ./samples { shop_of }

fn shows(editor: HostProcess, text: Str) -> Bool {
  var pane = tui.Pane.new(80, 24, 0)
  _ = pane.push(editor.terminal_output().bytes)
  pane.frame(0).text().contains(text)
}

fn open_job(name: Str) -> HostProcess {
  editor = start_command("shop {name}", has_terminal: true)
  expect becomes_true(1m, () => shows(editor, "Enough letters"))
  editor
}

const jobs: List<Text> = ["card", "menu", "poster"]

// There are a's for two of the three jobs.
fn open_three() -> List<HostProcess> {
  write_file("shop/shop.json", formats.shop_to_json(shop_of([("Caslon", "aaaaa")])))
  jobs.map(name => open_job(name))
}

fn standing_jobs() -> List<Text> {
  saved = formats.shop_from_json(read_file("shop/shop.json") else panic("the shop is gone"))
  saved.standing.map(each => each.job)
}

fn wait_for_answer(editor: HostProcess) {
  expect becomes_true(1m, () => shows(editor, "Tied up the type") or shows(editor, "Not done"))
}

fn expect_two_get_it(editors: [HostProcess]) {
  // An editor gives up if another stalls during its turn, and the compositor then tries again.
  for editor in editors.filter(each => shows(each, "it's busy")) {
    editor.type_text("t")
    expect becomes_true(1m, () => not shows(editor, "it's busy"))
    wait_for_answer(editor)
  }

  expect editors.count(editor => shows(editor, "Tied up the type")) == 2
  for editor in editors { editor.type_text(quit) }
  for editor in editors { expect editor.wait_for_exit(1m) == 0 }
  expect standing_jobs().size == 2
}

test "of three who tie up type at once, the two for whom there's enough get it" with scenarios {
  scenarios.run(main.main, autostart: false, () => {
    editors = open_three()
    simulate(only: [], () => {
      for editor in editors { editor.type_text("aa\tt") }
      for editor in editors { wait_for_answer(editor) }
    })

    expect_two_get_it(editors)
  })
}

test "while an editor stalls in its turn, the others are refused and can try again" with scenarios {
  scenarios.run(main.main, autostart: false, () => {
    editors = open_three()
    for editor in editors { editor.type_text("aa\t") }
    _ = tasks.sleep(1s)  // The copy is saved in this time.

    set_disk_fault(:slow(5s))
    for editor in editors { editor.type_text("t") }
    _ = tasks.sleep(2500ms)
    expect not editors.any(editor => shows(editor, "Not done"))
    for editor in editors { wait_for_answer(editor) }
    expect editors.count(editor => shows(editor, "it's busy")) == 2 and standing_jobs().size == 1

    set_disk_fault(:ok)
    expect_two_get_it(editors)
  })
}

test "whatever fails, type is tied up once, and stays so if that was reported" with scenarios {
  scenarios.run(main.main, autostart: false, () => {
    editors = open_three()
    simulate(() => {
      for editor in editors { editor.type_text("aa\tt") }
      _ = tasks.sleep(2s)
    })

    standing = standing_jobs()
    expect standing.size <= 2
    for at, editor in editors {
      is_reported = shows(editor, "Tied up the type")
      expect standing.has(jobs[at]) or not is_reported
    }
  })
}

fn saved_copy() -> Text {
  saved = read_file("shop/jobs/poster/copy.json") else return ""
  letters.to_text(formats.job_from_json(saved).letters)
}

test "a second editor is kept out of a job, and a kill loses no copy that's a second old"
    with scenarios {
  scenarios.run(main.main, autostart: false, () => {
    first = open_job("poster")
    first.type_text("ink")
    second = run_command("shop poster", has_terminal: true)
    expect second.exit_code == 1 and second.stderr.contains("already open")

    _ = tasks.sleep(1s)
    first.signal(:kill)
    expect first.wait_for_exit(1s) is not none and saved_copy() == "ink\n"
  })
}

test "whatever fails during a save, the job has its old copy or its new" with scenarios {
  scenarios.run(main.main, autostart: false, () => {
    editor = open_job("poster")
    editor.type_text("ink")
    _ = tasks.sleep(1s)
    simulate(() => {
      editor.type_text("s")
      _ = tasks.sleep(1s)
    })

    expect saved_copy() == "ink\n" or saved_copy() == "inks\n"
  })
}

// A save can fail after its file has taken the old one's place.
test "copy that's erased during a failed save, and then brought back, is saved again"
    with scenarios {
  good_syncs = each(0, 1)
  scenarios.run(main.main, autostart: false, () => {
    editor = open_job("poster")
    editor.type_text("ink")
    _ = tasks.sleep(1s)

    set_disk_fault(:error_after(good_syncs))
    editor.type_text("{select_all}{backspace}")
    expect becomes_true(1m, () => shows(editor, "Not saved"))
    editor.type_text(undo)
    expect becomes_true(1m, () => shows(editor, "1  ink"))

    set_disk_fault(:ok)
    editor.type_text(quit)
    expect editor.wait_for_exit(1m) == 0 and saved_copy() == "ink\n"
  })
}

// Timers wait until the keys that have arrived are handled. Here a slow disk holds those up, as
// planning does in a long job.
test "copy is saved while later keys are still being handled" with scenarios {
  scenarios.run(main.main, autostart: false, () => {
    editor = open_job("poster")
    set_disk_fault(:slow(50ms))
    editor.type_text("ink{print.repeat(100)}")
    _ = tasks.sleep(2s)
    editor.signal(:kill)
    expect editor.wait_for_exit(1s) is not none and saved_copy() == "ink\n"
  })
}

// Each @ is printed as soon as it's typed, so the picking list shows how far the editor has got.
test "however it's stopped in a backlog of keys, what it took in a second ago is saved"
    with scenarios {
  (time, screens) = (each(300ms, 1100ms, 2700ms), each(0..4))
  is_killed = each(true, false)
  scenarios.run(main.main, autostart: false, () => {
    write_file("shop/shop.json", formats.shop_to_json(shop_of([("Caslon", "@".repeat(60))])))
    editor = open_job("poster")
    set_disk_fault(:slow(50ms))
    editor.type_text("@{"\t".repeat(screens)}{print}{"\t".repeat(4 - screens)}".repeat(60))
    _ = tasks.sleep(time)
    taken_in = (read_file("shop/jobs/poster/picking.txt") else "").count("@")

    _ = tasks.sleep(1s)
    editor.signal(if is_killed { :kill } else { :hup })
    expect editor.wait_for_exit(1m) is not none and saved_copy().count("@") >= taken_in > 0
  })
}

test "a tie-up that reached the shop's file isn't reported as not done" with scenarios {
  scenarios.run(main.main, autostart: false, () => {
    write_file("shop/shop.json", formats.shop_to_json(shop_of([("Caslon", "a")])))
    editor = open_job("poster")
    editor.type_text("a\t")
    _ = tasks.sleep(1s)

    set_disk_fault(:error_after(1))
    editor.type_text("t")
    _ = tasks.sleep(1s)
    expect standing_jobs() == ["poster"]
    expect not shows(editor, "Not done") and shows(editor, "May not be saved")
    expect shows(editor, "Tied up already.")
  })
}

test "Esc is a key of its own when a word arrives along with it" with scenarios {
  scenarios.run(main.main, autostart: false, () => {
    write_file("shop/shop.json", formats.shop_to_json(shop_of([("Caslon", "aaaabb")])))
    write_file("shop/jobs/poster/copy.json", `{"passages": [{"typeface": 1, "text": "a"}]}`)
    editor = open_job("poster")
    editor.type_text("\t{escape}but")
    _ = tasks.sleep(1s)
    expect standing_jobs().is_empty() and shows(editor, "1  buta")
    saved = read_file("shop/jobs/poster/copy.json") else panic("the job is gone")
    expect formats.job_from_json(saved).keeping.stretches().is_empty()

    editor.type_text(ask_depth)
    expect becomes_true(1s, () => shows(editor, "Depth:"))
    editor.type_text("{escape}b")
    expect becomes_true(1s, () => shows(editor, "1  butba") and not shows(editor, "Depth:"))
  })
}

fn expect_already_open(name: Str) {
  second = start_command("shop {name}", has_terminal: true)
  expect second.wait_for_exit(2s) == 1
  expect second.stderr().contains("{name} is already open in another editor")
}

test "a second editor is kept out of a job whose folder was replaced by a backup" with scenarios {
  scenarios.run(main.main, autostart: false, () => {
    for folder in ["shop/jobs/poster", "backup"] {
      write_file("{folder}/copy.json", `{"passages": [{"typeface": 1, "text": "aa"}]}`)
    }

    write_file("shop/shop.json", formats.shop_to_json(shop_of([("Caslon", "aab")])))
    first = open_job("poster")
    main_host().run_function(() => {
      io.remove_tree("shop/jobs/poster")
      io.rename("backup", "shop/jobs/poster")
    })

    expect_already_open("poster")
    first.type_text("b{quit}")
    expect first.wait_for_exit(1m) == 0 and shows(open_job("poster"), "1  baa")
  })
}

type Mishap = removed | emptied | moved_aside | moved_back | copy_replaced
type Mishaps = List<Mishap> where it.size <= 4

fn Mishap.befall_poster(self) {
  own: Path = "shop/jobs/poster"
  aside: Path = "shop/jobs/aside"
  match self {
    :removed => io.remove_tree(own)
    :emptied => {
      io.remove_tree(own)
      io.make_folders(own)
    }
    :moved_aside => move_over(own, aside)
    :moved_back => move_over(aside, own)
    :copy_replaced => if io.exists(own) { io.save("{own}/copy.json", `{"passages": []}`) }
  }
}

fn move_over(from: Path, to: Path) {
  if not io.exists(from) { return }
  io.remove_tree(to)
  io.rename(from, to)
}

test "whatever happens to its folder, a job is locked for just as long as it's open" (
  mishaps: Mishaps,
) with scenarios {
  scenarios.run(main.main, autostart: false, () => {
    first = open_job("poster")
    for mishap in mishaps {
      main_host().run_function(() => mishap.befall_poster())
      before = main_host().run_function(() => io.list_names("shop/jobs"))
      expect_already_open("poster")

      // A folder that it left would be in the way of the backup.
      expect main_host().run_function(() => io.list_names("shop/jobs")) == before
    }

    first.signal(:kill)
    expect first.wait_for_exit(1s) is not none
    _ = open_job("poster")
  })
}

test "an open job's folder is still locked under another name" with scenarios {
  scenarios.run(main.main, autostart: false, () => {
    _ = open_job("poster")
    main_host().run_function(() => io.rename("shop/jobs/poster", "shop/jobs/bill"))
    expect_already_open("bill")
  })
}

test "an open job's folder is still locked through a link" with scenarios {
  scenarios.run(main.main, autostart: false, () => {
    _ = open_job("j")
    main_host().run_function(() => file_details.make_symlink("j", "shop/jobs/link"))
    expect_already_open("link")
  })
}
