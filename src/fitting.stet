// Fits text into the room that a panel has for it.
import extra/tui { Run }

// How many rows `ui.text` takes for this.
pub fn height(text: Str, columns: Size) -> Size { max(tui.wrap([Run { text }], columns).size, 1) }

// Joins as many of the items as fit, and counts the others on a last row.
pub fn abridged(items: [Text], separator: Str, columns: Size, rows: Int) -> Text {
  whole = items.join(separator)
  if height(whole, columns) <= max(rows, 1) { return whole }

  var shown = 0
  while height(items[..shown + 1].join(separator), columns) < rows { shown += 1 }
  count = "and {items.size - shown} more"
  if shown == 0 { count } else { "{items[..shown].join(separator)}\n{count}" }
}

expect abridged(["a", "b", "c"], "\n", 20, 3) == "a\nb\nc"
expect abridged(["a", "b", "c"], "\n", 20, 2) == "a\nand 2 more"
expect abridged(["a", "b", "c"], "\n", 20, each(1, 0, -1)) == "and 3 more"
