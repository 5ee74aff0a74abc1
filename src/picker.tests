import ./library { scenarios }

fn names_for(typed: Str) -> List<Text> {
  search(scenarios, typed).map(index => copy scenarios[index].name)
}

test "a few letters find a scenario" {
  expect names_for("swts").first() == "short-write-then-stall"
  expect names_for("wrap") == ["reorder-after-wrap"]
  expect names_for("stall short") == ["short-write-then-stall"]
  expect names_for("qqq").is_empty() and names_for("").size == scenarios.size
}

test "a whole name finds its own scenario first" {
  for index, scenario in scenarios { expect search(scenarios, scenario.name).first() == index }
}
