import ./helpers { replayed }

test "the client passes every scenario, apart from those that are meant to make it give up" {
  scenario = scenarios[each(0..scenarios.size)]
  outcome = replayed(none, scenario.name).verdict.outcome()
  expect outcome == if scenario.name.ends_with("-until-abandoned") { :abandoned } else { :passed }
}

test "every fault in a script strikes, and each cut really shortens a write" {
  scenario = scenarios[each(0..scenarios.size)]
  served = replayed(none, scenario.name).steps.filter(step => step.event is :served(_, _, _, _))
  expect served.size >= scenario.script.size
  for step in served {
    if step.event is :served(_, entry, fault, completion) and fault.cut is not none {
      expect entry is :write(write) and completion.count < write.bytes.size
    }
  }
}

test "reorder-after-wrap swaps the completions of the first two reused slots" {
  order = replayed(none, "reorder-after-wrap").steps.filter_map(step => {
    if step.event is :reaped(completion) { some("{completion.tag}") } else { none }
  })

  expect order == ["A1", "B1", "C1", "D1", "F1", "E1", "F2", "E2"]
}

test "in the library, just the three until-abandoned scenarios may abandon" {
  expect scenarios.filter(each => each.may_abandon).map(each => copy each.name)
    == ["zero-bytes-until-abandoned", "drop-until-abandoned", "stall-until-abandoned"]
}
