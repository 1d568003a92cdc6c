// Runs the whole interface with no terminal, for the tests of each screen.
import io
import extra/term_ui as ui
import extra/tui { Frame }
import ./app { App }
import ./folder { Folder }
import ./formats
import ./keyboard { ask_depth, ctrl_home, down, up }
import ./picking
import ./samples { four_a_shop, manuscript_of }
import ./shop { Shop }
import ./view

pub data Bench { state: App, session: ui.Session, frame: Frame }

// Saves the shop, and opens its job "poster".
pub fn Bench.new(current: Shop, size: (Int, Int) = (80, 24)) -> Bench {
  io.make_folders("shop")
  io.save("shop/shop.json", formats.shop_to_json(current))
  Bench.open("poster", size)
}

// The same, with these keys pressed and then this depth set. A / in the keys is Enter.
pub fn Bench.typed(keys: Str, current: Shop = four_a_shop(), depth: Int? = none) -> Bench {
  var bench = Bench.new(current)
  bench.press(keys.replace("/", "\r"))
  if depth is some(lines) { bench.press("{ask_depth}{lines}\r") }
  bench
}

// Saves the shop and this copy, in typeface 1, and opens that job. It has nothing to undo.
pub fn Bench.saved(text: Str, current: Shop = four_a_shop(), size: (Int, Int) = (80, 24)) -> Bench {
  io.make_folders("shop/jobs/poster")
  Folder { path: "shop" }.save_copy("poster", manuscript_of(text))
  Bench.new(current, size)
}

pub fn Bench.open(job: Str, size: (Int, Int) = (80, 24)) -> Bench {
  io.make_folders("shop/jobs/{job}")
  state = App.open(Folder { path: "shop" }, job)
  var bench = Bench { state, session: ui.Session.new(size), frame: Frame.new(size) }
  bench.render()
  bench
}

pub fn Bench.render(edit self) {
  @frame =
    @session.render((edit provider) => with ui.View = edit provider { view.show(edit @state) })
}

pub fn Bench.press(edit self, keys: Str) {
  @session.send_keys(keys, uses_alt: false)
  @render()
}

pub fn Bench.wait(edit self, time: Duration) {
  @session.advance(time)
  @render()
}

pub fn Bench.shows(self, text: Str) -> Bool { @frame.text().contains(text) }

// For each picking list, the rows under its title, with a / between them. That leaves out those on
// what to put back, which src/own_standing.tests checks.
pub fn Bench.lists(self) -> List<Text> {
  picking.lists_text(@state.job).split('\x0c').map(list => {
    list.cut_text("\n\n").0.lines()[1..].filter(row => not is_about_putting_back(row)).join(" / ")
  })
}

pub fn is_about_putting_back(row: Str) -> Bool {
  row.contains("put back") or row.contains("it back")
}

// The runs of text on the screen that have such a style.
pub fn Bench.styled(self, test_style: fn(tui.Style) -> Bool) -> List<Text> {
  @frame.runs().flat_map(row => row.filter(run => test_style(run.style)).map(run => run.text))
}

pub fn Bench.turn_to(edit self, title: Str) {
  while @state.screen.title != title { @press("\t") }
}

pub fn Bench.press_on_printing(edit self, ordinal: Int, key: Str) {
  @turn_to("Printings")
  @press("{up.repeat(@state.printing_row)}{down.repeat(ordinal - 1)}{key}")
}

pub fn Bench.return_type(edit self, job: Str) {
  row = @state.job.shop.standing.find_where(each => each.job == job) else return
  @turn_to("Standing")
  @press("{up.repeat(@state.standing_row)}{down.repeat(row)}ry")
}

pub fn Bench.count(edit self, entry: Str) {
  @turn_to("Cases")
  @state.count_entry.clear()
  @press("{entry}\r")
}

pub fn Bench.press_on_line(edit self, line: Int, keys: Str) {
  @turn_to("Copy")
  @press("{ctrl_home}{down.repeat(line - 1)}{keys}")
}
