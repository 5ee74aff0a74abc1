// Reads the text of a scenario file. README.md describes the format.
import unicode
import ./format { Request }
import ./layout { Layout }
import ./ring { Delivery, Fault, no_fault }
import ./scenario {
  Scenario, max_cut_bytes, max_entries, max_given_offset, max_name_size, max_request_bytes,
  max_requests, max_requests_in_words, max_summary_chars, max_ticks,
}

pub table Problem    | fix: Text {
  unknown_keyword    | "begin the line with scenario, summary, write, fault or may-abandon"
  outside_scenario   | "put a scenario line before this one"
  bad_name           | "give the scenario a name of 1 to {max_name_size} lowercase letters, digits or hyphens"
  name_taken         | "choose another name, since a scenario in a file or the library has this one"
  no_request         | "give this scenario at least one write"
  too_many_requests  | "give a scenario at most {max_requests_in_words} writes"
  bad_request        | "give write one word of at most {max_request_bytes} printable ASCII characters, and any offset as at N"
  bad_offset         | "end the line with at and one offset from 0 to {max_given_offset}, in plain digits"
  empty_with_offset  | "put the request's text before at, since an empty request takes no offset"
  overlap            | "move this request, since it shares a byte with an earlier one in its scenario"
  bad_summary        | "give summary at most {max_summary_chars} printable characters"
  second_summary     | "give a scenario at most one summary"
  bad_may_abandon    | "put nothing after may-abandon"
  second_may_abandon | "give a scenario at most one may-abandon"
  bad_entry          | "give fault an entry number from 1 to {max_entries}, in plain digits"
  entry_taken        | "put all of this entry's effects on one fault line"
  no_effect          | "give the fault at least one of cut, stall, drop, reorder and delay"
  unknown_effect     | "use only the effects cut BYTES, stall TICKS, drop, reorder and delay TICKS"
  repeated_effect    | "give each effect at most once"
  second_delivery    | "give at most one of drop, reorder and delay"
  bad_bytes          | "give cut a number of bytes from 0 to {max_cut_bytes}, in plain digits"
  bad_ticks          | "give stall or delay a number of ticks from 1 to {max_ticks}, in plain digits"
}

// Lines are numbered from 1.
pub data Mistake { line_number: Int, problem: Problem }

const blanks = ascii_set(" \t")

// A scenario whose lines are still being read.
type Draft { line_number: Int, scenario: Scenario, has_summary: Bool = false }

// The screens have room for no more than this. It has its own numbers, so that raising a limit
// breaks a proof.
spec fn is_within_limits(scenario: Scenario) -> Bool {
  1 <= scenario.name.size <= 30
    and scenario.layout.requests.size <= 9
    and scenario.script.size <= 255
    and every request in scenario.layout.requests { request.bytes.size <= 14 }
}

// Returns the file's scenarios in order, and adds their names to those that are taken. It fails at
// the first mistake that it meets.
pub fn parse(text: Str, edit taken: Set<Text>) -> List<Scenario> {
  claim if succeeds {
    every scenario in result {
      is_within_limits(scenario) and not scenario.layout.requests.is_empty()
    }
  }

  // Each name is new, and is taken from now on.
  claim if succeeds {
    every scenario in result {
      not (old taken).has(scenario.name) and taken.has(scenario.name)
    }
  }

  claim if succeeds {
    every i, one in result {
      every j in 0..i { result[j].name != one.name }
    }
  }

  claim taken.has_all(old taken)

  var scenarios = List<Scenario>(), draft: Draft? = none
  for index, line in text.lines() {
    invariant taken.has_all(old taken)
    invariant every done in scenarios {
      is_within_limits(done)
        and not done.layout.requests.is_empty()
        and not (old taken).has(done.name)
        and taken.has(done.name)
    }

    invariant if draft is some(current) {
      name = current.scenario.name
      is_within_limits(current.scenario)
        and not (old taken).has(name)
        and taken.has(name)
        and every done in scenarios { done.name != name }
    }

    line_number = index + 1
    (keyword, rest) = split_first_word(line)
    if keyword.is_empty() or keyword.starts_with("#") { continue }
    if keyword == "scenario" and draft.take() is some(done) { scenarios.push(done.finish()) }
    {
      if keyword == "scenario" {
        draft = Draft.new(line_number, rest, edit taken)
      } else {
        edit current = draft else fail Problem.outside_scenario
        current.add(keyword, rest)
      }
    } catch problem {
      fail Mistake { line_number, problem }
    }
  }

  if draft.take() is some(done) { scenarios.push(done.finish()) }
  scenarios
}

// Returns a line's first word and the rest of it, with no blanks around either.
fn split_first_word(line: Str) -> (Str, Str) {
  trimmed = line.trim_chars(blanks)
  end = trimmed.find_in(blanks) else trimmed.size
  (trimmed[..end], trimmed[end..].trim_chars(blanks))
}

fn Draft.new(line_number: Int, name: Str, edit taken: Set<Text>) -> Draft {
  is_name =
    1 <= name.size <= max_name_size and name.bytes.all(byte => byte is 'a'..='z' | '0'..='9' | '-')
  if not is_name { fail Problem.bad_name }
  if taken.has(name) { fail Problem.name_taken }
  taken.add(name)
  Draft { line_number, scenario: Scenario { name, summary: "", layout: Layout.new(), script: [] } }
}

fn Draft.finish(take self) -> Scenario {
  if @scenario.layout.requests.is_empty() {
    fail Mistake { line_number: @line_number, problem: :no_request }
  }

  @scenario
}

fn Draft.add(edit self, keyword: Str, rest: Str) {
  claim @scenario.name == old @scenario.name
  claim if succeeds and is_within_limits(old @scenario) { is_within_limits(@scenario) }

  match keyword {
    "write" => add_request(edit @scenario.layout, rest)
    "fault" => add_fault(edit @scenario.script, rest)
    "summary" => {
      if @has_summary { fail Problem.second_summary }
      @scenario.summary = parse_summary(rest)
      @has_summary = true
    }
    "may-abandon" => {
      if not rest.is_empty() { fail Problem.bad_may_abandon }
      if @scenario.may_abandon { fail Problem.second_may_abandon }
      @scenario.may_abandon = true
    }
    else => fail Problem.unknown_keyword
  }
}

fn add_request(edit layout: Layout, words: Str) {
  // The line adds one request, at the offset that it gives, or else where the last one ends.
  claim if succeeds {
    before = (old layout).requests
    (payload, place) = split_first_word(words)
    layout.requests.size == before.size + 1
      and layout.requests[..before.size] == before
      and layout.requests.last() is some(added)
      and added.bytes == payload.bytes
      and if not place.is_empty() {
        split_first_word(place).1.parse_digits(10) is some(given)
          and added.offset == given
          and given <= 9000
      } else if before.last() is some(last) {
        added.offset == last.offset + last.bytes.size
      } else {
        added.offset == 1000
      }
  }

  if layout.requests.size >= max_requests { fail Problem.too_many_requests }
  (text, rest) = split_first_word(words)
  if text.size > max_request_bytes or not text.bytes.all(byte => byte is '!'..='~') {
    fail Problem.bad_request
  }

  if text == "at" and rest.parse_digits(10) is not none { fail Problem.empty_with_offset }
  offset = if rest.is_empty() { layout.next_offset() } else { parse_offset(rest) }
  layout.add(Request { offset, bytes: text.bytes }) catch _ { fail Problem.overlap }
}

// Reads "at OFFSET", with nothing after it.
fn parse_offset(words: Str) -> Size {
  (word, digits) = split_first_word(words)
  if word != "at" { fail Problem.bad_request }
  parse_number(digits, 0, max_given_offset) else fail Problem.bad_offset
}

fn parse_summary(text: Str) -> Text {
  summary = text.replace("\t", " ")
  if summary.char_count() > max_summary_chars { fail Problem.bad_summary }
  if not summary.char_list().all(char => unicode.is_printable(char)) { fail Problem.bad_summary }
  summary
}

fn add_fault(edit script: List<Fault>, text: Str) {
  // The line changes the entry that it names and no other, and never replaces a fault.
  claim if succeeds {
    split_first_word(text).0.parse_digits(10) is some(number)
      and script.size == max((old script).size, number)
      and every index, fault in script {
        before = (old script).get(index) else no_fault
        if index == number - 1 { before == no_fault and fault != no_fault } else { fault == before }
      }
  }

  (digits, effects) = split_first_word(text)
  number = parse_number(digits, 1, max_entries) else fail Problem.bad_entry
  index = number - 1

  // Every effect changes something, so an entry that goes well has had no fault line.
  if (script.get(index) else no_fault) != no_fault { fail Problem.entry_taken }
  fault = parse_effects(effects)
  script.grow_to(index + 1, no_fault)
  script[index] = fault
}

fn parse_effects(text: Str) -> Fault {
  if text.is_empty() { fail Problem.no_effect }
  var fault = no_fault, rest = text
  while not rest.is_empty() {
    match next_word(edit rest) {
      "cut" => {
        if fault.cut is not none { fail Problem.repeated_effect }
        fault.cut = parse_cut(next_word(edit rest))
      }
      "stall" => {
        if fault.stall > 0 { fail Problem.repeated_effect }
        fault.stall = parse_ticks(next_word(edit rest))
      }
      "drop" => set_delivery(edit fault, :dropped)
      "reorder" => set_delivery(edit fault, :reordered)
      "delay" => set_delivery(edit fault, :delayed(parse_ticks(next_word(edit rest))))
      else => fail Problem.unknown_effect
    }
  }

  fault
}

// Returns "" if no word is left.
fn next_word(edit text: Str) -> Str {
  (word, rest) = split_first_word(text)
  text = rest
  word
}

fn set_delivery(edit fault: Fault, delivery: Delivery) {
  if fault.delivery is not :prompt { fail Problem.second_delivery }
  fault.delivery = delivery
}

fn parse_cut(word: Str) -> Size {
  parse_number(word, 0, max_cut_bytes) else fail Problem.bad_bytes
}

fn parse_ticks(word: Str) -> u8 {
  u8(parse_number(word, 1, max_ticks) else fail Problem.bad_ticks)
}

// Accepts plain digits, from `least` to `most`.
fn parse_number(word: Str, least: Size, most: Size) -> Size? {
  number = try word.parse_digits(10)
  if least <= number <= most { number } else { none }
}
