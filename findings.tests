import json

fn is_line_break_or_control(char: Char) -> Bool {
  Int(char) is 0x00..=0x1f | 0x7f..=0x9f | 0x2028 | 0x2029
}

fn printed(name: Str) -> Text {
  "{Finding.name_removed(inodes.root, name)}".trim_prefix("inode 0: removed the dead name ")
}

test "any finding is printed as one line" (finding: Finding) {
  expect not "{finding}".char_list().any(is_line_break_or_control)
}

// The escapes are among JSON's, so its reader can show that no two names print alike.
test "a name can be read back from its finding" (start: Text, picks: List<u8>) {
  pieces = [`"`, `\`, "n", "u", "001b", "\n", "\r", "\t", "\u{1b}", "\u{85}", "\u{2029}", "€"]
  name = start + picks.map(pick => pieces[pick % pieces.size]).join("")
  expect json.decode<Text>(printed(name)) == name
  expect not printed(name).char_list().any(is_line_break_or_control)
}

test "every character is printed as it is, but for quotes, backslashes, line breaks and controls" {
  short = Map.of_pairs([('"', `\"`), ('\\', `\\`), ('\n', `\n`), ('\r', `\r`), ('\t', `\t`)])
  for code in 0..=0x10ffff {
    char = Char.of(u32(code)) else continue
    long = if is_line_break_or_control(char) { `\u` + code.to_radix(16, 4) } else { "{char}" }
    expect printed("{char}") == "\"{short.get(char) else long}\""
  }
}
