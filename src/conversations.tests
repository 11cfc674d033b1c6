import ./helpers { manual_of, refusal }

const protocol =
  `message Put from host { key u8, value u8, mode u8 default 1, sum u8 = sum8(key..mode) }`

fn story(steps: Str) -> Text { "{protocol} conversation \"T\" \{ {steps} }" }

test "a step's values become its fields' formulas" {
  source = story("first: Put value = key + 1,\n key = 2 \"why\"\n Put key = 0, value = 0, mode = 9")
  manual = manual_of(source)
  steps = manual.conversations[0].steps
  expect steps[0].label == "first" and steps[0].note == "why"
  expect steps.map(
    step => step.layout.fields.map(field => field.formula?.source else "").join("; ")
  ) == ["2; key + 1; 1; sum8(key..mode)", "0; 0; 9; sum8(key..mode)"]
}

test "each open field takes one value, and no other field takes any" {
  expect refusal(story("Put")) == "Put needs a value for key, value"
  expect refusal(story("Put key = 1, key = 2")) == "key is given two values"
  expect refusal(story("Put size = 1")) == "Put has no field named size"
  expect refusal(story("Get")) == "no message named Get has been declared"
  expect refusal(story("Put sum = 1"))
    == "Put.sum is computed, so it can't be given a value (a default can)"
}

test "a value can't close a circle" {
  expect refusal(story("Put key = sum, value = 1"))
    == "circular calculation in Put: key depends on sum, which depends on key"
}
