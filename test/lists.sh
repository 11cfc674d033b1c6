#!/bin/sh
# Runs the built program on messages of 10,000 records. Each run should take about a second.
set -eu

# Runs the command $1 on a line that says $2, and looks for $3 in what it prints.
expect() {
  {
    echo 'escapes { [7E] as [7D 5E], [7D] as [7D 5D] }'
    echo 'message Query from host { ids list of u16be }'
    echo "message M from device { $fields, crc u16le raw = crc16_modbus(r) }"
    echo "conversation \"T\" { Query ids = {$(seq 10000)}"
    echo "M $2 }"
  } > lists.wire

  timeout 30 "$PROGRAM" "$1" lists.wire > out || true
  grep -q "$3" out || { echo "$1 didn't print '$3' for $fields"; exit 1; }
}

record='id u16be = Query.ids[index], size u8 = length(data), data bytes(size)'
check='check u8 = sum8(id..data)'
values="r = {$(yes '{data = [417E]}' | head -n 10000)}"

for fields in \
  "n u16be = count(r), r list(n) { $record, $check }" \
  "total u32be = length(r after escaping), r list { $record, $check }" \
  "r list { $record, $check, left u32be = length(r) - index }" \
  "r list { $record, $check, key u32be = crc32(ids) ^ index }, ids list(count(r)) of u16be = Query.ids"
do
  expect build "$values" 'r\[9999\].id .* echoes ids\[9999\] of message 1'
  hex=$(sed -n '/^2\. M/,/Offset/p' out | grep '^   [0-9A-F][0-9A-F]' | tr -s ' \n' ' ')
  expect check "is [$hex]" '1 right, 0 wrong'

  wrong_crc=$(echo "$hex" | sed 's/.. .. $/00 00/')
  one_typo=$(echo "$hex" | sed 's/23 29 02 41/23 29 02 42/')
  all_stale=$(echo "$hex" | sed 's/02 41 7D 5E/02 42 7D 5E/g')
  expect check "is [$wrong_crc]" 'M.crc, at offset'
  expect check "$values is [$one_typo]" 'M.r\[9000\].data, at offset'
  expect check "is [$one_typo]" 'M.r\[9000\].check, at offset'
  expect check "is [$all_stale]" 'M.r\[0\].check, at offset'
done

fields="n u32be = count(r), r list(n) { $record }"
expect check 'is [FFFFFFFF 0001 00 7050]' 'M.n, at offset 0, is wrong'
