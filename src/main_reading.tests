// Compares `read_plan` with the command, on the example with one slip in it.
import random
import system
import server/scenarios { CommandResult, run_command }
import ./coverage
import ./main { pacific_with_margin, with_tool }
import ./report

type Slip = misspelled | null | repeated | byte_lost | byte_changed(u8) | cut_off

// Returns where the JSON value that begins at `start` ends. The example's strings have no commas or
// brackets.
fn end_of_value(source: [u8], start: Int) -> Int {
  var at = start, depth = 0
  while depth > 0 or source[at] is not ',' | ']' | '}' {
    if source[at] is '[' | '{' { depth += 1 }
    if source[at] is ']' | '}' { depth -= 1 }
    at += 1
  }

  at
}

// Returns the example, with a margin, after one slip in the field or the byte that `choice` picks.
fn slipped(slip: Slip, choice: Size) -> List<u8> {
  source = pacific_with_margin("15").into_bytes()
  at = choice % source.size
  colons = List
    .filled_by(source.size, each => each)
    .filter(each => source[..each].ends_with(`"`) and source[each] == ':')
  colon = colons[choice % colons.size]
  start = source[..colon - 1].find_last('"') else panic("a name is in quotes")
  end = end_of_value(source, colon + 1)
  match slip {
    :misspelled => concat([source[..colon - 2], source[colon - 1..]])
    :null => concat([source[..colon], ": null", source[end..]])
    :repeated => concat([source[..end], ", ", source[start..]])
    :byte_lost => concat([source[..at], source[at + 1..]])
    :byte_changed(byte) => concat([source[..at], [byte], source[at + 1..]])
    :cut_off => copy source[..at]
  }
}

// Expects a caller of the library to get the command's briefing, or else the command's message.
fn expect_same_as_command(source: [u8]) {
  result = run_command("--briefing --json", input: source)
  found = coverage.brief(coverage.read_plan(source)) catch e {
    expect result
      == CommandResult { exit_code: 2, stderr: "diversion: {system.unquoted_line("{e}")}\n" }
    return
  }

  expect result.stdout == report.briefing_as_json(found)
}

test "the library reads a plan as the command does, with a slip in any field" with scenarios {
  slip = each(Slip.misspelled, :null, :repeated)
  with_tool(() => {
    for field in 0..pacific_with_margin("15").count(`":`) {
      expect_same_as_command(slipped(slip, field))
    }
  })
}

test "the library reads a plan as the command does, with a slip anywhere" (slip: Slip, seed: u32)
    with scenarios {
  var rng = random.new(seed)
  source = slipped(slip, rng.below(1_000_000))
  with_tool(() => expect_same_as_command(source))
}
