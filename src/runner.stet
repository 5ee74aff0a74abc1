// The second screen, where the user steps through a run and reads its verdict.
import extra/term_ui as ui
import extra/tui { Color, Run, Style }
import ./bugs { client_name }
import ./narration
import ./panels
import ./replay { Replay }
import ./ring { no_fault }
import ./steps { Event }
import ./verdict { Outcome, Rule, Verdict }
import ./warnings { Warnings }

const play_period = 500ms

// One line of the log, and the verdict's headline and rules, each between two borders.
const rows_below_panels = (1 + 2) + (1 + Rule.all.size + 2)

pub fn show(edit replay: Replay) {
  handle_keys(edit replay)
  if replay.is_playing and ui.every("play", play_period) { replay.play_one_step() }
  title_line(replay)
  ui.with_size((_, rows) => {
    panels.show(replay, max_rows: rows - rows_below_panels)
    log(replay)
    if replay.is_at_end() { verdict_panel(replay.verdict, replay.warnings) }
  })
}

fn handle_keys(edit replay: Replay) {
  if ui.is_pressed(:char(' '), help: "step") { replay.go_to(replay.position + 1) }
  if ui.is_pressed(:right) { replay.go_to(replay.position + 1) }
  if ui.is_pressed(:left, help: "back") { replay.go_to(replay.position - 1) }
  if ui.is_pressed(:char('p'), help: if replay.is_playing { "pause" } else { "play" }) {
    replay.toggle_playing()
  }

  if ui.is_pressed(:home) { replay.go_to(0) }
  if ui.is_pressed(:char('v'), help: "verdict") { replay.go_to(replay.steps.size) }
  if ui.is_pressed(:end) { replay.go_to(replay.steps.size) }
}

fn title_line(replay: Replay) {
  ui.row(gap: 2, () => {
    ui.label(replay.scenario.name, style: Style { bold: true })
    ui.label("client: {client_name(replay.bug)}", style: Style {
      color: if replay.bug is none { :usual } else { :red },
    })

    ui.spacer()
    ui.label("step {replay.position}/{replay.steps.size}")
  })
}

fn log(replay: Replay) {
  ui.panel("Steps", height: :fill, padding: (1, 0), () => {
    if replay.position == 0 {
      return ui.text("{replay.scenario.summary}\n\nPress Space to step, or p to play.")
    }

    ui.scroll_list("steps", replay.position, follows_end: true, takes_focus: false, index => {
      step = replay.steps[index]
      style = Style { color: event_color(step.event), bold: index == replay.position - 1 }
      ui.styled_text([
        Run { text: "t{step.tick} ".pad_end(5), style: Style { dim: true } },
        Run { text: "{entry_label(step.event)} ".pad_end(4), style: Style { dim: true } },
        Run { text: narration.describe_event(step.event), style },
      ])
    })

    // A step brings the newest line back into view, even if the user had scrolled up.
    if ui.has_changed("position", "{replay.position}") { ui.scroll_to("steps", replay.position) }
  })
}

// Numbers entries as the picker does when it lists a script's faults.
fn entry_label(event: Event) -> Text {
  match event {
    :posted(number, _) | :served(number, _, _, _) => "#{number + 1}"
    :reaped(_) | :ignored(_) | :reported(_) | :cut_off(_) => ""
  }
}

fn event_color(event: Event) -> Color {
  match event {
    :posted(_, _) | :ignored(_) => :cyan
    :served(_, _, fault, _) => if fault == no_fault { :usual } else { :yellow }
    :reaped(_) => :usual
    :reported(report) => if report.ending is :completed { :green } else { :magenta }
    :cut_off(_) => :red
  }
}

table outcome_style(outcome: Outcome) -> Style {
  :passed    => Style { color: :green, bold: true }
  :abandoned => Style { color: :magenta, bold: true }
  :failed    => Style { color: :red, bold: true }
}

fn verdict_panel(judged: Verdict, warnings: Warnings) {
  style = outcome_style(judged.outcome())
  title = "Verdict{narration.describe_warnings(warnings)}"
  ui.panel(title, padding: (1, 0), border_style: style, () => {
    ui.text(narration.describe_verdict(judged), style: style)
    for rule in Rule.all {
      match judged.breach_of(rule) {
        some(breach) => ui.text(
          "✗ {rule.words}: {narration.describe_breach(breach)}",
          style: Style { color: :red },
        )
        none => ui.text("✓ {rule.words}")
      }
    }
  })
}
