// Runs each client on 200 drawn scenarios. It prints the check's lines if it's given "check", and
// otherwise the last screen of each run.
import random
import /src/app { App }
import /src/bugs { Bug, all_clients }
import /src/check
import /src/format { Request }
import /src/layout { Layout }
import /src/ring { Delivery, Fault }
import /src/scenario { Scenario }
import ./user { User }

fn drawn_scenario(seed: Size) -> Scenario {
  var rng = random.new(seed), layout = Layout.new(), script = List<Fault>()
  for number in 0..rng.between(1, 9) {
    offset = if number == 0 { seed } else { layout.next_offset() }
    size = rng.below(15)
    layout.add(Request { offset, bytes: rng.bytes(size) }) catch _ { panic("they're end to end") }
  }

  for _ in 0..rng.below(8) {
    deliveries: List<Delivery> = [:prompt, :prompt, :dropped, :reordered, :delayed(10)]
    script.push(Fault {
      cut: if rng.chance(0.4) { Size(rng.below(8)) } else { none },
      delivery: deliveries[rng.below(5)],
      stall: if rng.chance(0.2) { u8(rng.below(40)) } else { 0 },
    })
  }

  Scenario { name: "seed-{seed}", summary: "", layout, script }
}

fn last_screen(scenarios: [Scenario], bug: Bug?) -> Text {
  var user = User(App.new(scenarios, bug), (120, 40))
  screen = user.press("\rv")
  if screen.count("✓") + screen.count("✗") != 4 { panic("there's no verdict in {screen}") }
  screen
}

fn main() {
  is_check = Env.args().any(word => word == "check")
  for seed in 0..200 {
    scenarios = [drawn_scenario(seed)]
    for bug in all_clients {
      if is_check {
        _ = check.run(scenarios, bug)
      } else {
        Console.print(last_screen(scenarios, bug))
      }
    }
  }
}
