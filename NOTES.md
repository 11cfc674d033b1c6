# Notes

## Open questions
- Which field is "the first wrong" one, when one mistake makes several wrong? I took it to be the first on the wire whose bytes differ from the correct message's. So if a payload lacks a byte that the conversation states, the length before it may be the field that's named.
- May an example break a rule on purpose, as one about a bad checksum would? I decided that a conversation can only replace a field that its layout marks `default`.

## Rules that must always hold
1. Every example that's printed decodes to the values that I wrote. Nothing is cut or wrapped to make it fit.
2. A length or a checksum covers exactly the bytes that I declared, before or after escaping as I said.
3. A calculation that depends on itself is refused, and I'm told which fields are in the circle.
4. A value is only ever echoed from an earlier message. If I refer to a later one, I'm told which fields.
5. An existing example passes only if every byte is right. If it doesn't, I'm shown the first wrong field.
6. If a build is refused, it prints no examples, so half a manual can't pass for a whole one.
