// Pictures of storage and of the ring, as they are at the step that's shown.
import extra/term_ui as ui
import extra/tui { Run, Style }
import ./fitting
import ./format { Request, request_name }
import ./replay { Replay }
import ./ring { Ring, slot_count }
import ./scenario { max_request_offset }
import ./storage { Storage }
import ./verdict

const faint = Style { dim: true }
const warning = Style { color: :yellow }

// The width of the Ring panel, inside its borders and padding.
const ring_columns = 23

// There's room for the offset of any request in a file.
const offset_columns = "{max_request_offset}".size

pub fn show(replay: Replay, max_rows: Int) {
  ui.row(() => {
    storage_panel(replay)
    ring_panel(replay.ring(), replay.tick(), max_rows)
  })
}

fn storage_panel(replay: Replay) {
  storage = replay.ring().storage
  events = replay.events()
  width = max(replay.requests().map(request => request.bytes.size).max() else 0, "stored".size) + 2
  ui.panel("Storage: · unwritten, # written again", width: :fill, padding: (1, 0), () => {
    ui.label("  {"at".pad_end(offset_columns)}  {"asked".pad_end(width)}stored", style: faint)
    for number, request in replay.requests() {
      offset = "{request.offset}".pad_end(offset_columns)
      asked = request.bytes.map(byte => "{glyph(byte)}").join("").pad_end(width)
      var runs: List<Run> = [Run { text: "{request_name(number)} {offset}  {asked}" }]
      runs.append(stored_cells(request, storage))
      runs.push(Run { text: " ".repeat(width - request.bytes.size) })
      match verdict.ending_of(number, events) {
        some(:completed) => runs.push(Run { text: "completed", style: Style { color: :green } })
        some(:abandoned(_)) =>
          runs.push(Run { text: "abandoned", style: Style { color: :magenta } })
        none => {}
      }

      ui.styled_text(runs, wraps: false)
    }
  })
}

// Each byte takes one column, whatever it is.
fn glyph(byte: u8) -> Char {
  if byte is ' '..='~' { Char(byte) } else { '?' }
}

fn stored_cells(request: Request, storage: Storage) -> List<Run> {
  bad = Style { color: :red, bold: true }
  List.filled_by(request.bytes.size, index => match storage.written_at(request.offset + index) {
    [] => Run { text: "·", style: faint }
    [byte] => {
      style = if byte == request.bytes[index] { Style { color: :green } } else { bad }
      Run { text: "{glyph(byte)}", style }
    }
    else => Run { text: "#", style: bad }
  })
}

fn ring_panel(ring: Ring, now: Int, max_rows: Int) {
  title = if ring.is_stalled(now) { "Ring: stalled to t{ring.resumes_at}" } else { "Ring" }
  ui.panel(title, width: :fixed(ring_columns + 4), padding: (1, 0), () => {
    for slot in 0..slot_count {
      marker = if slot == ring.head % slot_count { "▸" } else { " " }
      match ring.entry_in(slot) {
        some(:write(write)) =>
          ui.label("{marker}{slot} {write.tag} {write.bytes.size} at {write.offset}")
        some(:query(tag)) => ui.label("{marker}{slot} {tag} query")
        none => ui.label("{marker}{slot} empty", style: faint)
      }
    }

    ui.label("Completions not reaped:", style: faint)
    waiting = ring.undelivered().map(completion => "{completion.tag}={completion.count}")
    rows = max_rows - slot_count - 3  // The heading and the borders take three.
    listed = fitting.abridged(waiting, " ", ring_columns, rows)
    ui.text(if waiting.is_empty() { "none" } else { listed }, style: warning)
  })
}
