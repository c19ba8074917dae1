// The last row of the menu and of a review, which lists the keys.
import extra/term_ui as ui
import ./look

// On a narrower screen a review's footer leaves these out, so that it stays on one row.
const min_columns_for_space_help = 80
const min_columns_for_arrow_help = 63

// What follows each key's name. A key that has no words isn't listed.
pub table ReviewHelp | space: Str | p: Str              | r: Str      | enter: Str {
  performance        | ""         | "or space practice" | "try again" | "menu"
  narrow_performance | ""         | "practice"          | "try again" | "menu"
  practice           | "replay"   | "or r try again"    | ""          | "or esc back"
  narrow_practice    | ""         | "or r try again"    | ""          | "or esc back"
}

pub fn review_help(is_practice: Bool, columns: Size) -> ReviewHelp {
  if columns >= min_columns_for_space_help {
    if is_practice { :practice } else { :performance }
  } else {
    if is_practice { :narrow_practice } else { :narrow_performance }
  }
}

pub fn show_for_menu() { show("↑↓ script  ←→ pace") }

pub fn show_for_review(has_slips: Bool, columns: Size) {
  if not has_slips {
    show("↑↓ scroll")
  } else if columns >= min_columns_for_arrow_help {
    show("↑↓ scroll  ←→ slip")
  } else {
    show("↑↓←→", gap: 1)
  }
}

// `key_help` doesn't know what the widgets do with the arrows, so the caller says.
fn show(arrows: Str, gap: Size = 2) {
  ui.row(gap: gap, () => {
    ui.label(arrows, style: look.faint)
    ui.key_help()
  })
}
