// Binds a formula in a message whose fields are a, b, c and d.
fn inputs(source: Str) -> List<Input> {
  var input = Tokens("a", source)
  positions: Map<Text, Size> = Map.of_pairs([("a", 0), ("b", 1), ("c", 2), ("d", 3)])
  named_values = Map<Text, Frozen<NamedValues>>()
  known = checksums.built_in()
  counters: Map<Text, Counter> = Map.of_pairs([("seq", Counter.of(0, 9) else panic("0 <= 9"))])
  scope = Scope { message: "M", positions, body: none, counters, checksums: known, named_values }
  scope.bind(parse(edit input), input.place()).operands()
}

fn binding_error(source: Str) -> Text {
  _ = inputs(source) catch problem { return problem.message }
  "accepted"
}

test "names are bound to fields, echoes and counters" {
  expect inputs("c + Read.id + next(seq)")
    == [:field(2), :echo(Echo { message: "Read", field: "id" }), :next("seq")]
}

test "a range includes both ends, and ranges keep their order" {
  expect inputs("length(b..d)") == [:length(Coverage { fields: [1, 2, 3], stage: :before })]
  expect inputs("length(b before escaping)") == [:length(Coverage { fields: [1], stage: :before })]
  expect inputs("xor8(d, a..b after escaping)")
    == [:checksum("xor8", :xor8, Coverage { fields: [3, 0, 1], stage: :after })]
}

test "a name or a range that makes no sense is refused" {
  expect binding_error(each("e", "length(a..e)")) == "M has no field named e"
  expect binding_error("length(c..b)") == "c..b runs backward"
  expect binding_error("sum8(a..c, b)") == "b is covered twice"
  expect binding_error("next(id)") == "no counter named id has been declared"
  expect binding_error("crc(a)").starts_with("crc isn't length, next or a known checksum (sum8, ")
}
