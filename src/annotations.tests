import ./helpers { file_of, hdlc, manual_of }
import ./tokens { Tokens }

test "each kind of value is shown and explained" {
  manual = manual_of(
    hdlc + `
      counter n from 126 to 200
      message First from a { id i8 }
      message Second from b {
        start u8 raw = 2 "Start."
        seq u8 = next(n) "Order"
        id i16be = First.id
        twin dec3 = seq
        name text
        size u16le = length(start)
        sum hex2 = xor8(seq..id, name after escaping)
        more u8 = size + 1
        tail bytes(1) = [00]
      }
      conversation "T" { First id = -2
        last: Second name = "a\n" }
      `
  )
  transcript = transcripts.play(manual.conversations[0])
  expect heading(transcript, 1) == "2. Second (last), from b"
  expect rows(transcript, 1)
      .map(row => "{row.offset} {row.name} {show(row.piece)}: {row.explanation}")
    == [
      "0 start 2: Start",
      "1 seq 126 (0x7E): Order; next from counter n; 7E is sent as 7D 5E",
      "3 id -2: echoes id of message 1",
      "5 twin 126: same as seq",
      `8 name "a\n": `,
      "10 size 1: length of start",
      "12 sum 73 (0x49): xor8 of seq to id and name, after escaping",
      "14 more 2: computed as size + 1",
      "15 tail 1 byte: ",
    ]
}

fn explained(kind: Str, formula: Str) -> Text {
  fields = "a text = \"a\", b u8 = 1, x {kind} = {formula}"
  manual = manual_of(file_of(fields, "M", declarations: ""))
  transcript = transcripts.play(manual.conversations[0])
  rows(transcript, 0)[2].explanation
}

test "a formula is shown with its text intact, and without its comments" {
  expect explained("text", `"A   B" + a`) == `computed as "A   B" + a`
  expect explained("u8", "sum8(a,  # Ask Bob.\n b) & 0x7F") == "computed as sum8(a, b) & 0x7F"
  expect explained("text", "\"\u{1B}\" + a") == `computed as "\x1B" + a`
}

type Part = text(List<Letter>) | hex(List<Gap>) | field
type Letter = Int where 0 <= it < 7
type Gap = Int where 0 <= it < 5

fn Part.source(self) -> Text {
  letters: List<Text> = [" ", "\t", `\r`, "\u{1B}", "#", "é", `\"`]
  gaps: List<Text> = ["", "  ", "\t", "\r\n", " # secret\n"]
  match self {
    :text(chosen) => "\"{chosen.map(at => letters[at]).join("")}\""
    :hex(chosen) => "[{chosen.map(at => gaps[at]).join("7E")}]"
    :field => "a"
  }
}

fn draft_of(source: Str) -> formulas.Draft {
  var input = Tokens("a", source)
  formulas.parse(edit input)
}

test "a formula is shown as one printable line that means the same" (parts: List<Part>) {
  source = "a +\ta" + parts.map(part => " + {part.source()}").join("")
  explanation = explained("text", source)
  expect draft_of(explanation.trim_prefix("computed as ")).terms == draft_of(source).terms
  expect not explanation.contains("secret")
  expect not explanation.chars.any(c => c.is_unsafe_to_print())
}
