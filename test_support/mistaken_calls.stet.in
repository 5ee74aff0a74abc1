
// any-client.sh adds these to its copy of src/client.stet, once it has renamed the real ones.
pub fn Client.poll(edit self, now: Int, has_room: Bool) -> Action? {
  may_post = has_room or @mistakes.ignores_room
  action = @poll_rightly(now, may_post)
  @mistakes.in_place_of_action(action, may_post)
}

pub fn Client.receive(edit self, completion: Completion) -> Reaction {
  reaction = @receive_rightly(completion)
  @mistakes.in_place_of_reaction(reaction)
}
