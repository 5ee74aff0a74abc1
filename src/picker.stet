// The first screen, where the user types a few letters to pick a scenario.
import extra/fuzzy
import extra/term_ui as ui
import extra/tui { Run, Style }
import ./bugs { Bug, correct_client_name }
import ./fitting
import ./format { request_name }
import ./library
import ./narration
import ./ring { no_fault }
import ./scenario { Scenario }

pub type Picker {
  // This is frozen because the app's state is copied at every key, and files can hold thousands.
  scenarios: Frozen<List<Scenario>>,
  typed: Text = "",
  selected: Size = 0,
}

pub fn Picker.new(from_files: [Scenario]) -> Picker {
  Picker { scenarios: Frozen.of(from_files + library.scenarios) }
}

const heading = Style { bold: true }
const matched = Style { color: :yellow, bold: true, underline: true }

// Returns the scenario that the user has just chosen.
pub fn show(edit picker: Picker, bug: Bug?) -> Scenario? {
  is_entered = ui.text_input("search", edit picker.typed, placeholder: "Type part of a name")
  if ui.has_changed("search", picker.typed) { picker.selected = 0 }
  if not picker.typed.is_empty() and ui.is_pressed(:escape, help: "clear") { picker.typed.clear() }
  if ui.is_pressed(:escape, help: "quit") { ui.quit() }

  listed = copy picker.scenarios
  matches = search(listed.value, picker.typed)

  // The borders and the scroll bar take three columns.
  width = max(32, (listed.map(scenario => scenario.name.size).max() else 0) + 3)
  ui.row(() => {
    ui.panel("Scenarios {matches.size}/{listed.size}", width: :fixed(width), () => {
      picker.selected = ui.list(
        "matches",
        matches.size,
        picker.selected,
        takes_focus: false,
        row => {
          ui.styled_text(highlighted(listed[matches[row]].name, picker.typed), wraps: false)
        },
      )
    })

    ui.panel("Script", width: :fill, padding: (1, 0), () => match matches.get(picker.selected) {
      some(index) => ui.with_size((columns, rows) => details(listed[index], columns, rows))
      none => ui.text("No scenario's name has those letters.")
    })
  })

  ui.label(match bug {
    some(planted) => "Client: {planted.title}. {planted.summary}"
    none => "Client: {correct_client_name}, with no planted bug."
  })

  if is_entered { listed[try matches.get(picker.selected)] } else { none }
}

// Returns the positions in `listed` of those whose names match, with the best first.
fn search(listed: [Scenario], typed: Str) -> List<Size> {
  names = listed.map(scenario => copy scenario.name)
  fuzzy.query(typed).best_match_indexes(names, names.size)
}

fn highlighted(name: Str, typed: Str) -> List<Run> {
  offsets = fuzzy.query(typed).match_offsets(name)
  var runs = List<Run>(), offset = 0
  for char in name.chars {
    runs.push(Run { text: "{char}", style: if offsets.has(offset) { matched } else { Style {} } })
    offset += char.utf8_size()
  }

  runs
}

// The requests get their room first, then the summary, and the faults get what's left.
fn details(scenario: Scenario, columns: Size, rows: Size) {
  var faults = List<Text>(), named = List<Text>()
  for number, fault in scenario.script {
    if fault != no_fault {
      faults.push("entry #{number + 1}: {narration.describe_fault(fault)}")
    }
  }

  for number, request in scenario.layout.requests {
    named.push("{request_name(number)}={request.bytes.utf8_lossy()}")
  }

  requests = named.join("  ")

  // Each of the two headings has a blank row above it, and the faults need at least one row.
  room = rows - 4 - fitting.height(requests, columns)
  summary_rows = min(fitting.height(scenario.summary, columns), max(room - 1, 1))

  ui.column(height: :fixed(summary_rows), () => ui.text(scenario.summary))
  ui.label("")
  ui.label("Faults", style: heading)
  ui.text(
    if faults.is_empty() {
      "none"
    } else {
      fitting.abridged(faults, "\n", columns, room - summary_rows)
    }
  )
  ui.label("")
  ui.label("Requests", style: heading)
  ui.text(requests)
}
