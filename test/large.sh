#!/bin/sh
# Runs the built program on a conversation and a message far larger than a manual's.
set -eu

cat > protocol.wire <<'END'
escapes { [7E] as [7D 5E], [7D] as [7D 5D] }
counter n from 0 to 255
message Ask from host { seq u8 = next(n) }
message Tell from device { seq u8 = Ask.seq }
message Block from host { size u32be = length(data after escaping), data bytes, sum u8 = xor8(data) }
END

{ echo 'conversation "Long" {'; yes 'Ask, Tell' | head -n 10000; echo '}'; } > long.wire
"$PROGRAM" build protocol.wire long.wire > out
tail -n 1 out | grep -q '15 (0x0F)  echoes seq of message 19999'

# Prints a conversation whose message has $1, then $2 a million times, and then $3.
block() {
  echo "conversation \"Large\" { Block $1"
  yes "$2" | head -n 1000000
  echo "$3 }"
}

block 'data = [' 7E ']' > large.wire
"$PROGRAM" build protocol.wire large.wire > out
grep -q '00 1E 84 80  .* 2000000 ' out

block 'is [001E8480' 7D5E '00]' > right.wire
"$PROGRAM" check protocol.wire right.wire > out
grep -q '1 right, 0 wrong' out

block 'is [001E8480' 7D5E '01]' > wrong.wire
code=0
"$PROGRAM" check protocol.wire wrong.wire > out || code=$?
test "$code" = 1
grep -q 'Block.sum, at offset 2000004, is wrong' out

# Nearly all of this message is padding, which is escaped.
echo 'message Name from host { name text(1000001) padded with [7E], sum u8 = xor8(name) }' > name.wire
echo 'conversation "Short" { Name name = "A" }' > short.wire
"$PROGRAM" build protocol.wire name.wire short.wire > out
grep -q '2000001  41  .* xor8 of name' out

{ echo 'conversation "Padded" { Name is [41'; yes 7D5E | head -n 1000000; echo '41] }'; } > padded.wire
"$PROGRAM" check protocol.wire name.wire padded.wire > out
grep -q '1 right, 0 wrong' out

# A million doubled quotes lack their closing one, in a file whose lines end with CR.
{
  echo 'escapes { [22] as [22 22] }  # As in SCPI'
  echo 'message Say from host { s text until close, close u8 raw = 0x22 }'
  echo 'conversation "Quotes" { Say is ['; yes 2222 | head -n 1000000; echo '] }'
} | tr '\n' '\r' > quotes.wire
code=0
"$PROGRAM" check quotes.wire > out || code=$?
test "$code" = 1
grep -q 'quotes.wire:3: Say.close, at offset 2000000, is missing or cut short' out

# Checks $3 copies of the hex $2 against the fields $1. It should take a few seconds.
expect_wrong_sums() {
  echo "message M from a { $1 }" > sum.wire
  yes "conversation \"T\" { M is [$2] }" | head -n "$3" >> sum.wire
  timeout 30 "$PROGRAM" check sum.wire > out || true
  if [ "$(grep -c 'M.sum, at offset [0-9]*, is wrong' out)" != "$3" ]; then
    printf 'no verdict for %.60s\n' "$1"
    exit 1
  fi
}

repeated() { yes "$1" | head -n "$2" | tr -d '\n'; }

columns=$(seq 8000 | sed 's/.*/x& text until comma&, comma& text = ",",/')
expect_wrong_sums "$columns sum u8 = xor8(x1..comma8000)" "$(repeated 412C 8000) FF" 1

# A whole manual has the wrong checksum. After a field with no size comes each kind of size in turn.
for tail in 'bytes(1000)' 'bytes(n)' 'bytes(n after escaping)' 'bytes(length(x))' 'bytes until end'; do
  expect_wrong_sums \
    "name text until nul, nul u8 = 0, n u16be, x bytes, y $tail, end u8 = 3, sum u8 = xor8(x..y)" \
    "41 00 03E8 $(repeated 41 2000) 03 FF" 100
done
