import ./helpers { manual_of, refusal }

const protocol = `
  counter n from 1 to 3
  message Once from a { seq u8 default next(n) }
  message Twice from a { seq u8 = next(n), again u8 = next(n) }
  `

fn story(steps: Str) -> Text { " conversation \"T\" \{ {steps} }" }

// Returns the count that each step takes, in all of a file's conversations.
fn counts(stories: Str) -> List<u64?> {
  manual = manual_of(protocol + stories)
  manual.conversations.flat_map(each_one => each_one.steps.map(step => step.counts.get("n")))
}

test "a counter moves once for each message that uses it, and wraps" {
  expect counts(story("Once, Twice, Once, Once")) == [1, 2, 3, 1]
}

test "a message that's given its number leaves the counter alone" {
  expect counts(story("Once, Once seq = 1 \n Once")) == [1, none, 2]
}

test "each conversation starts afresh, and may set a counter" {
  expect counts(story("set n = 2, Once") + story("Once")) == [2, 1]
}

test "a counter stays in its range" {
  expect refusal(protocol + story("set n = 4")) == "n only counts from 1 to 3"
  expect refusal(protocol + story("set m = 1")) == "no counter named m has been declared"
  expect refusal(protocol + "counter n from 0 to 1") == "two counters are named n"
  expect refusal("counter n from 0 to 0x10000000000000000")
    == "18446744073709551616 is wider than 64 bits"
  expect refusal("counter n from 2 to 1") == "a counter has to count upward"
}
