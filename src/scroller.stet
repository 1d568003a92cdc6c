// Rows of text that Page Up and Page Down scroll, while a list beside them has the focus.
import extra/term_ui as ui
import ./styles

// `rows_for` is given the number of columns. Its first row is the heading.
pub fn show(name: Str, rows_for: fn(Int) -> List<Text>) {
  ui.with_size((columns, height) => {
    // The last column is for the scrollbar.
    rows = rows_for(columns - 1)
    ui.scroll_list(name, rows.size, takes_focus: false, at => {
      ui.text(rows[at], style: if at == 0 { styles.strong } else { styles.plain })
    })

    // The list that has the focus would take these.
    ui.intercept_keys(event => {
      match event {
        :key(:page_up, _) => ui.scroll_by(name, 1 - height)
        :key(:page_down, _) => ui.scroll_by(name, height - 1)
        else => return false
      }

      true
    })
  })
}
