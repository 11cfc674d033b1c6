import server/scenarios { CommandResult }
import ./helpers { manual_of, refusal }
import ./main { expect_run }

const protocol = `
  counter n from 1 to 3
  message Once from a { seq u8 default next(n) }
  message Twice from a { seq u8 = next(n), again u8 = next(n) }
  `

fn story(steps: Str) -> Text { " conversation \"T\" \{ {steps} }" }

// Returns the count that each step takes, in all of a file's conversations.
fn counts(stories: Str) -> List<u64?> {
  manual = manual_of(protocol + stories)
  manual.conversations.flat_map(each_one => each_one.steps.map(step => step.counts.get("n")))
}

test "a counter moves once for each message that uses it, and wraps" {
  expect counts(story("Once, Twice, Once, Once")) == [1, 2, 3, 1]
}

test "a message that's given its number leaves the counter alone" {
  expect counts(story("Once, Once seq = 1 \n Once")) == [1, none, 2]
}

test "each conversation starts afresh, and may set a counter" {
  expect counts(story("set n = 2, Once") + story("Once")) == [2, 1]
}

test "a counter stays in its range" {
  expect refusal(protocol + story("set n = 4")) == "n only counts from 1 to 3"
  expect refusal(protocol + story("set m = 1")) == "no counter named m has been declared"
  expect refusal(protocol + "counter n from 0 to 1") == "two counters are named n"
  expect refusal("counter n from 0 to 0x10000000000000000")
    == "18446744073709551616 is wider than 64 bits"
  expect refusal("counter n from 2 to 1") == "a counter has to count upward"
}

test "a retry keeps its number, and the counter wraps" with scenarios {
  source = `
    counter turn from 1 to 3
    crc own { width = 8, poly = 0x31, init = 0xFF }
    values Status { ok = 0, busy = 1 }
    frame Packet { seq u8 default next(turn), body, check u8 = own(seq..body) }
    message Poll from host in Packet { channel u8 }
    message Answer from device in Packet { seq = host.seq, status u8 as Status }
    conversation "Retry" {
      set turn = 3
      first: Poll channel = 2
      Answer status = busy
      Poll seq = first.seq, channel = first.channel  "A retry keeps its number."
      Poll channel = 5
    }
    `
  printed = `
    Retry
    =====

    1. Poll (first), from host

       03 02 CE

       Offset  Bytes  Field    Value       Explanation
            0  03     seq      3           next from counter turn
            1  02     channel  2
            2  CE     check    206 (0xCE)  own of seq to channel

    2. Answer, from device

       03 01 9D

       Offset  Bytes  Field   Value       Explanation
            0  03     seq     3           echoes seq of message 1
            1  01     status  1 (busy)
            2  9D     check   157 (0x9D)  own of seq to status

    3. Poll, from host
       A retry keeps its number.

       03 02 CE

       Offset  Bytes  Field    Value       Explanation
            0  03     seq      3           echoes seq of message 1
            1  02     channel  2           echoes channel of message 1
            2  CE     check    206 (0xCE)  own of seq to channel

    4. Poll, from host

       01 05 80

       Offset  Bytes  Field    Value       Explanation
            0  01     seq      1           next from counter turn
            1  05     channel  5
            2  80     check    128 (0x80)  own of seq to channel
    `
  expect_run("build p.wire", source, CommandResult { stdout: "{printed}\n" })
}
