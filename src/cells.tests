// A frame as a grid, so that a test can ask what stands above or below something.
import unicode
import extra/tui { Frame, Style }

// The columns that a wide character spills into have no text.
pub data Cell { text: Text, style: Style = Style {} }

pub fn of(frame: Frame) -> List<List<Cell>> {
  frame.runs().map(runs => {
    var row = List<Cell>()
    for run in runs {
      for text in unicode.graphemes(run.text) {
        row.push(Cell { text, style: run.style })
        row.grow_by(tui.display_width(text) - 1, Cell { text: "", style: run.style })
      }
    }

    row.grow_to(frame.columns, Cell { text: " " })
    row
  })
}

pub fn text(row: [Cell]) -> Text { row.map(cell => cell.text).join("") }
