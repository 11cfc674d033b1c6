import server/scenarios
import ./helpers { manual_of, refusal }
import ./main { expect_run, refused }

const protocol = `
  message Ask from host { tag u8 = 0, id u8 }
  message Tell from meter { id u8 default Ask.id }
  `

// The first step is on line 2.
fn story(steps: [Str]) -> Text { "{protocol} conversation \"T\" \{ {steps.join("\n")} }" }

// Returns where an echo would come from, after three messages.
fn source_of(echo: Str) -> List<Source> {
  last = "Ask id = {echo}"
  manual = manual_of(story(["first: Ask id = 1", "Ask id = 2", "Tell", last]))
  manual.conversations[0].sources[3].values()
}

test "an echo comes from the latest earlier message with its label, type or sender" {
  expect source_of("first.id") == [Source { step: 0, field: 1 }]
  expect source_of(each("Ask.id", "host.id")) == [Source { step: 1, field: 1 }]
  expect source_of(each("previous.id", "meter.id")) == [Source { step: 2, field: 0 }]
}

test "a reference to a later message is refused, with both fields named" {
  expect refusal(story(["Tell", "Ask id = 1"]))
    == "Tell.id refers to Ask.id, but that's in a later message, on line 3"
  expect refusal(story(["Ask id = reply.id", "", "reply: Tell"]))
    == "Ask.id refers to reply.id, but that's in a later message, on line 4"
}

test "a message can't echo itself, or what isn't there" {
  name = each("me", "Ask", "host", "previous", "nobody")
  expect refusal(story(["me: Ask id = {name}.id"]))
    == "Ask.id refers to {name}.id, but no earlier message goes by the name {name}"
  expect refusal(story(["Ask id = 1", "Tell", "Ask id = previous.tag"]))
    == "Ask.id refers to previous.tag, but Tell has no field named tag"
}

test "a label means one message" {
  expect refusal(story(["a: Ask id = 1", "a: Tell"])) == "two messages are labeled a"
  expect refusal(story(["meter: Ask id = 1"])) == "the name meter is already in use"
}

test "a size can't refer to a later message either" {
  sized = `message Data from meter { data bytes(1 + Ask.id) } `
  expect refusal(sized + story([each("Data data = [00]", "Data is [00]"), "Ask id = 0"]))
    == "Data.data refers to Ask.id, but that's in a later message, on line 3"
}

test "an echo of a later message is refused" with scenarios {
  source = `
    message Read from host { token u16be = Welcome.token }
    message Welcome from device { token u16be }
    conversation "Too early" {
      Read
      Welcome token = 7
    }
    `
  expect_run(
    "build p.wire",
    source,
    refused(
      "p.wire:4: Read.token refers to Welcome.token, but that's in a later message, on line 5"
    ),
  )
}
