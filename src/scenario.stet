// What the library lists, and what a scenario file describes.
import ./layout { Layout }
import ./ring { Fault }

pub data Scenario {
  name: Text,
  summary: Text,
  layout: Layout,
  // The nth fault goes to the nth entry that's posted, whether that's a write or a query.
  script: List<Fault>,
  // The check accepts a run in which the client gives up.
  may_abandon: Bool = false,
}
