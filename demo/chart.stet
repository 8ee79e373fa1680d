// Draws a performance as rows of text, with time running from left to right.

import clockwork { Lift, full_lift }

const width = 80
const heights: List<Text> = [" ", "▁", "▂", "▃", "▄", "▅", "▆", "▇", "█"]

pub data Row { name: Text, cells: List<Text> = [] }

pub fn height_cell(lift: Lift) -> Text { heights[lift * (heights.size - 1) / full_lift] }

// Wraps the rows, which all have the same length, as a score wraps its staves.
pub fn draw(rows: [Row], column_ms: Int) -> Text {
  var text = ""
  columns = rows[0].cells.size
  for start in 0..columns by width {
    text.add("{start * column_ms / 1000} s\n")
    for row in rows {
      cells = row.cells[start..min(start + width, columns)].join("")
      text.add("  {row.name.pad_end(17)}{cells}".trim_end())
      text.add("\n")
    }
  }

  text
}
