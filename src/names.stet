// In a layout, the fields of a list's items have names such as `ids[]` and `params[].size`.

// A list of plain values has no members.
pub fn of_items(list: Str, member: Str? = none) -> Text {
  if member is some(name) { "{list}[].{name}" } else { "{list}[]" }
}

pub fn in_item(name: Str, item: i128) -> Text { name.replace("[]", "[{item}]") }

pub fn in_any_item(name: Str) -> Text { name.replace("[]", "") }

pub fn is_in_record(name: Str) -> Bool { name.has('.') }

pub fn list_of(name: Str) -> Str { name.cut('[').0 }

// Returns what the other fields of a record call this one.
pub fn brief(name: Str) -> Str { name.cut('.').1 else name }

pub fn describe(name: Str) -> Text {
  if is_in_record(name) {
    return "list named {list_of(name)} with a field named {brief(name)}"
  }

  if name.has('[') { "list of plain values named {list_of(name)}" } else { "field named {name}" }
}

expect in_item(of_items("params", "size"), 1) == "params[1].size"
expect in_item("crc", 0) == "crc"
expect in_any_item(of_items("ids")) == "ids"
