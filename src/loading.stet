// Loads the scenario files that the command line names.
import cli
import io
import ./library
import ./scenario { Scenario }
import ./scenario_file

const max_file_bytes = 100_000

// The message begins with the file's name, and then the line's number if one is to blame.
pub data Refusal { message: Text }

// Returns the scenarios of all the files in order, or refuses them all for the first mistake.
pub fn load(files: [cli.File]) -> List<Scenario> {
  var loaded = List<Scenario>()
  var taken = Set.of(library.scenarios.map(scenario => copy scenario.name))
  for file in files {
    text = io.read_text(file.path(), max_bytes: max_file_bytes) catch e {
      fail Refusal { message: "{file.text()}: {why_unreadable(e)}" }
    }

    scenarios = scenario_file.parse(text, edit taken) catch mistake {
      fail Refusal { message: "{file.text()}:{mistake.line_number}: {mistake.problem.fix}" }
    }

    if scenarios.is_empty() {
      fail Refusal { message: "{file.text()}: it has no scenario" }
    }

    loaded.append(scenarios)
  }

  loaded
}

fn why_unreadable(e: io.Error) -> Text {
  match e.reason {
    :too_large => "it's over {max_file_bytes.with_commas()} bytes"
    :not_utf8 => "it isn't UTF-8"
    else => "{e.reason}"
  }
}
