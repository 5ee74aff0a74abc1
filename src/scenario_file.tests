import random
import ./helpers { torn }

fn parsed(text: Str) -> List<Scenario> {
  var taken = Set.of(["short-write"].map(name => copy name))
  parse(text, edit taken)
}

fn mistake_in(text: Str) -> (Int, Problem)? {
  _ = parsed(text) catch mistake { return (mistake.line_number, mistake.problem) }
  none
}

// What's wrong with this line, if it follows a scenario's name and one request.
fn problem_with(line: Str) -> Problem? {
  (line_number, problem) = try mistake_in("scenario x\nwrite abc\n{line}\n")
  expect line_number == 3
  problem
}

test "a file is read as written, however its lines end" {
  text = (each("", "\u{feff}") + torn.trim_end()).replace("\n", each("\n", "\r\n", " \t\n\n\t "))
    + each("", "\n", "\r\n")
  expect parsed(text) == [
    Scenario {
      name: "torn-journal",
      summary: "A write is cut short, and nobody is told.",
      layout: Layout.end_to_end(["journal-entry", "commit-mark"]),
      script: [
        Fault { cut: 6, delivery: :dropped },
        no_fault,
        no_fault,
        Fault { delivery: :delayed(5), stall: 2 },
      ],
    },
  ]
}

test problem_with {
  "fault 0 drop"                          => :bad_entry
  "fault 256 drop"                        => :bad_entry
  "fault"                                 => :bad_entry
  "fault +1 drop"                         => :bad_entry
  "fault 1"                               => :no_effect
  "fault 1 cut"                           => :bad_bytes
  "fault 1 cut -1"                        => :bad_bytes
  "fault 1 cut 256"                       => :bad_bytes
  "fault 1 stall 0"                       => :bad_ticks
  "fault 1 delay 0"                       => :bad_ticks
  "fault 1 delay 99999999999999999999"    => :bad_ticks
  "fault 1 drop reorder"                  => :second_delivery
  "fault 1 delay 1 delay 1"               => :second_delivery
  "fault 1 cut 2 cut 3"                   => :repeated_effect
  "fault 1 cut 0 cut 0"                   => :repeated_effect
  "fault 1 stall 1 drop stall 1"          => :repeated_effect
  "fault 1 dorp"                          => :unknown_effect
  "fault 1 drop 2"                        => :unknown_effect
  "fault 1 drop # why"                    => :unknown_effect
  "fault 1 drop\rstall 1"                 => :unknown_effect
  "fault 255 cut 255 delay 255 stall 255" => none
  "fault 007 cut 0"                       => none
  "write two words"                       => :bad_request
  "write fifteen-bytes-x"                 => :bad_request
  "write café"                            => :bad_request
  "write a\x7f"                           => :bad_request
  "write a\x0c"                           => :bad_request
  "write #fourteen-byte"                  => none
  "write de at"                           => :bad_offset
  "write de at 9001"                      => :bad_offset
  "write de at -1"                        => :bad_offset
  "write de at +1"                        => :bad_offset
  "write de at 0x10"                      => :bad_offset
  "write de at 1_0"                       => :bad_offset
  "write de at 99999999999999999999"      => :bad_offset
  "write de at 50 at 60"                  => :bad_offset
  "write de at 50 # why"                  => :bad_offset
  "write at at"                           => :bad_offset
  "write de 50"                           => :bad_request
  "write de AT 50"                        => :bad_request
  "write de at50"                         => :bad_request
  "write fifteen-bytes-x at 50"           => :bad_request
  "write at 5"                            => :empty_with_offset
  "write de at 1002"                      => :overlap
  "write de at 999"                       => :overlap
  "write abc at 1000"                     => :overlap
  "write de at 998"                       => none
  "write de at 1003"                      => none
  "Write abc"                             => :unknown_keyword
  "writeabc"                              => :unknown_keyword
  "\x0c"                                  => :unknown_keyword
  "may-abandon yes"                       => :bad_may_abandon
  "summary \x1b[31m"                      => :bad_summary
  "summary"                               => none
  "scenario x\nwrite abc"                 => :name_taken
  "scenario short-write\nwrite abc"       => :name_taken
  "scenario Big\nwrite abc"               => :bad_name
  "scenario\nwrite abc"                   => :bad_name
  "scenario a b\nwrite abc"               => :bad_name
  "scenario y"                            => :no_request
}

test "names, summaries and requests are accepted up to their limits" {
  expect problem_with("scenario {"a".repeat(30)}\nwrite") is none
  expect problem_with("scenario {"a".repeat(31)}\nwrite") == :bad_name
  letter = each("a", "é", "語")
  expect problem_with("summary  {letter.repeat(160)} ") is none
  expect problem_with("summary {letter.repeat(161)}") == :bad_summary
  expect mistake_in("scenario x\n" + "write\n".repeat(9)) is none
  expect mistake_in("scenario x\n" + "write\n".repeat(10)) == (11, :too_many_requests)
}

test "a message gives the limit that was passed" {
  expect Problem.bad_name.fix.contains("a name of 1 to 30 lowercase")
  expect Problem.too_many_requests.fix.contains("at most nine writes")
  expect Problem.bad_request.fix.contains("at most 14 printable")
  expect Problem.bad_offset.fix.contains("offset from 0 to 9000,")
  expect Problem.bad_summary.fix.contains("at most 160 printable")
  expect Problem.bad_entry.fix.contains("entry number from 1 to 255,")
  expect Problem.bad_bytes.fix.contains("bytes from 0 to 255,")
  expect Problem.bad_ticks.fix.contains("ticks from 1 to 255,")
}

// The offset and the text of each request that these lines give.
fn requests_in(lines: Str) -> List<Text> {
  requests = parsed("scenario x\n{lines}")[0].layout.requests
  requests.map(request => "{request.offset}:{request.bytes.utf8_lossy()}")
}

test requests_in {
  "write abc at 0"                        => ["0:abc"]
  "write\tabc \t at\t7 \r\nwrite de"      => ["7:abc", "10:de"]
  "write abc at 9000\nwrite de"           => ["9000:abc", "9003:de"]
  "write a at 0000000000000000000000007"  => ["7:a"]
  "write at\nwrite at at 7\nwrite 5 at 5" => ["1000:at", "7:at", "5:5"]
  "write\nwrite abc at 999"               => ["1000:", "999:abc"]
}

test "a request that runs into an earlier one is blamed, though it gives no offset" {
  expect mistake_in("scenario x\nwrite abc at 10\nwrite de at 7\nwrite fg") == (4, :overlap)
}

test "each scenario has storage of its own" {
  expect mistake_in("scenario x\nwrite abc at 10\nscenario y\nwrite abc at 10") is none
}

test "a summary keeps its spacing, but a tab becomes a space" {
  expect parsed("scenario x\nwrite\nsummary\ta  b\t#c")[0].summary == "a  b #c"
}

test "a line that can't be repeated is blamed the second time" {
  expect mistake_in("scenario x\nsummary\nsummary a") == (3, :second_summary)
  expect mistake_in("scenario x\nmay-abandon\nmay-abandon") == (3, :second_may_abandon)
  expect mistake_in("scenario x\nfault 1 cut 0\nfault 2 drop\nfault 01 drop") == (4, :entry_taken)
}

test "the first mistake that's met is the one that's blamed" {
  expect mistake_in("write abc\nscenario Big") == (1, :outside_scenario)
  expect mistake_in("\n# none\nscenario x\nfault 1 drop\nscenario Big") == (3, :no_request)
  expect mistake_in("scenario x\nfault 0 drop\n") == (2, :bad_entry)
}

// The tests below write a file from generated values, in any order and with any spacing.
type Positive = u8 where it >= 1
type Fate = drop | reorder | delay(Positive)
type Letter = u8 where '!' <= it <= '~'
data Effects { cut: u8?, stall: Positive?, fate: Fate?, seed: u8 }

// Most offsets are close together, so that requests often touch or overlap, or are at the limit.
type Nearby = u8 where it <= 20
type Place = near_zero(Nearby) | near_first(Nearby) | near_limit(Nearby) | anywhere(u16)

type Line =
  | write(List<Letter>, Place?)
  | fault(Positive, Effects)
  | summary(List<Letter>)
  | may_abandon

table Gap | text: Str {
  space   | " "
  tab     | "\t"
  several | " \t "
}

fn text_of(letters: [Letter]) -> Text { letters.map(letter => "{Char(letter)}").join("") }

fn Place.offset(self) -> Size {
  match self {
    :near_zero(distance) => distance
    :near_first(distance) => 990 + Size(distance)
    :near_limit(distance) => 8985 + Size(distance)
    :anywhere(offset) => offset
  }
}

fn requests_of(lines: [Line]) -> List<Request> {
  var requests = List<Request>(), end: Size = 1000
  for line in lines {
    :write(letters, place) = line else continue
    offset = place?.offset() else end
    requests.push(Request { offset, bytes: text_of(letters).bytes })
    end = offset + letters.size
  }

  requests
}

fn asks_for_a_byte_twice(lines: [Line]) -> Bool {
  offsets = requests_of(lines).flat_map(request => {
    List.filled_by(request.bytes.size, index => request.offset + index)
  })

  Set.of(offsets).size < offsets.size
}

fn Effects.words(self) -> List<Text> {
  var parts = List<List<Text>>()
  if @cut is some(bytes) { parts.push(["cut", "{bytes}"]) }
  if @stall is some(ticks) { parts.push(["stall", "{ticks}"]) }
  if @fate is some(fate) {
    parts.push(match fate {
      :drop => ["drop"]
      :reorder => ["reorder"]
      :delay(ticks) => ["delay", "{ticks}"]
    })
  }

  var rng = random.new(@seed)
  rng.shuffle(edit parts)
  parts.join([])
}

fn Effects.fault(self) -> Fault {
  delivery: Delivery = match @fate {
    none => :prompt
    some(:drop) => :dropped
    some(:reorder) => :reordered
    some(:delay(ticks)) => :delayed(ticks)
  }

  Fault { cut: @cut.map(bytes => Size(bytes)), delivery, stall: @stall else 0 }
}

fn Line.words(self) -> List<Text> {
  match self {
    :write(letters, none) => ["write", text_of(letters)]
    :write(letters, some(place)) => ["write", text_of(letters), "at", "{place.offset()}"]
    :fault(number, effects) => ["fault", "{number}"] + effects.words()
    :summary(letters) => ["summary", text_of(letters)]
    :may_abandon => ["may-abandon"]
  }
}

// Goes by README.md's words, and shares nothing with the parser.
fn Line.may_follow(self, earlier: [Line]) -> Bool {
  match self {
    :write(letters, place) => letters.size <= 14
      and earlier.count(line => line is :write(_, _)) < 9
      and (place is none or place is some(given) and given.offset() <= 9000 and letters.size > 0)
      and not asks_for_a_byte_twice(earlier + [self])
    :fault(number, effects) => not effects.words().is_empty()
      and not earlier.any(line => line is :fault(other, _) and other == number)
    :summary(letters) => letters.size <= 160 and not earlier.any(line => line is :summary(_))
    :may_abandon => not earlier.has(:may_abandon)
  }
}

fn meaning_of(name: Str, lines: [Line]) -> Scenario {
  var meant = Scenario {
    name,
    summary: "",
    layout: Layout.new(),
    script: List.filled(255, no_fault),
  }

  var highest = 0
  for line in lines {
    match line {
      :write(_, _) => {}
      :fault(number, effects) => {
        meant.script[number - 1] = effects.fault()
        highest = max(highest, Int(number))
      }
      :summary(letters) => meant.summary = text_of(letters)
      :may_abandon => meant.may_abandon = true
    }
  }

  for request in requests_of(lines) { meant.layout.add(request) }
  meant.script.truncate(highest)
  meant
}

fn file_of(bodies: [List<Line>], gap: Gap) -> Text {
  var text = ""
  for number, body in bodies {
    text.add("scenario{gap.text}s-{number}\n")
    for line in body { text.add("{gap.text}{line.words().join(gap.text)}\n") }
  }

  text
}

test "any file that keeps the rules is read exactly as written" (
  drawn: List<List<Line>>,
  gap: Gap,
) {
  bodies = drawn.map(lines => {
    var body = List<Line>()
    for line in lines + [Line.write([], none)] {
      if line.may_follow(body) { body.push(line) }
    }

    body
  })

  expect parsed(file_of(bodies, gap))
    == List.filled_by(bodies.size, number => meaning_of("s-{number}", bodies[number]))
}

test "any other is refused, at the first line that breaks one" (body: List<Line>, gap: Gap) {
  var blamed: Int? = if body.any(line => line is :write(_, _)) { none } else { 1 }
  for index in reverse 0..body.size {
    if not body[index].may_follow(body[..index]) { blamed = index + 2 }
  }

  expect mistake_in(file_of([body], gap)).map(found => found.0) == blamed
}

// A list of any lines seldom gets as far as an overlap, so these are all short writes.
type Short = u8 where it <= 14

test "writes are accepted up to the first that's out of range or overlaps" (
  drawn: [(Short, Place?); 9],
) {
  body = drawn.map(((size, place)) => Line.write(List.filled(size, Letter('x')), place))
  for index, line in body {
    text = file_of([body[..index + 1]], :space)
    if not line.may_follow(body[..index]) {
      expect mistake_in(text).map(found => found.0) == index + 2
      return
    }

    expect parsed(text)[0].layout.requests == requests_of(body[..index + 1])
  }
}
