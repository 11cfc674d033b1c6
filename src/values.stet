// What a field or a calculation holds, and how a reader sees it.

// Text is bytes too.
pub type Value = number(i128) | bytes(List<u8>)

pub fn spaced_hex(bytes: [u8]) -> Text { bytes.map(byte => byte.hex(2)).join(" ").upper_ascii() }

// Returns one line even if there are no bytes.
pub fn hex_lines(bytes: [u8], bytes_per_line: Int = 16) -> List<Text> {
  if bytes.is_empty() { [""] } else { bytes.chunks(bytes_per_line).map(spaced_hex) }
}

// Writes bytes as a writer would between quotes.
pub fn quoted(bytes: [u8]) -> Text { "\"{bytes.map(quoted_byte).join("")}\"" }

fn quoted_byte(byte: u8) -> Text {
  match byte {
    '\r' => "\\r"
    '\n' => "\\n"
    '\t' => "\\t"
    '"' | '\\' => "\\{Char(byte)}"
    ' '..='~' => "{Char(byte)}"
    else => "\\x{spaced_hex([byte])}"
  }
}

expect spaced_hex([0x7E, 0, 10]) == "7E 00 0A"
expect quoted("a\"é\r\n") == `"a\"\xC3\xA9\r\n"`
expect hex_lines([1, 2, 3], 2) == ["01 02", "03"]
