import ./format { Completion, Tag }
import ./helpers { bad_byte }

const a2 = Tag { request: 0, attempt: 1 }

test describe_breach {
  :wrong_offset(a2, 7, 9)                      => "A2 is at 7, not 9"
  :unknown_request(a2)                         => "nobody asked for A2"
  bad_byte(:duplicate, 7)                      => "7 was written more than once"
  bad_byte(:gap, 7)                            => "7 was never written"
  bad_byte(:wrong, 7)                          => "7 holds the wrong byte"
  bad_byte(:stray, 7)                          => "7 is outside every request"
  :completed_early(1)                          => "B was reported completed too soon"
  :overcount(Completion { tag: a2, count: 9 }) => "A2 reported 9 bytes"
  :lost(a2)                                    => "A2 was silently lost"
  :reported_again(0)                           => "A was reported more than once"
  :never_requested(6)                          => "G was reported but never requested"
  :never_reported(0)                           => "A was never reported"
  :never_finished                              => "the client never finished"
}
