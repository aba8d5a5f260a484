// Returns the JSON that a client gets back after sending this, or none if it's refused.
fn echo(kind: Kind, sent: Str) -> Text? {
  raw = RawJson.read_json(sent) else panic("the test sends JSON")
  Value.from_json(kind, raw)?.to_json().json()
}

test "each kind reads back what was sent" {
  expect echo(:text, `" Zoë \"Z\" "`) == `" Zoë \"Z\" "`
  expect echo(:date, `"2028-02-29"`) == `"2028-02-29"`
  expect echo(:boolean, "false") == "false"
  expect echo(:person, `"E-17"`) == `"E-17"`

  number = each("0", "52000", "-0.0001", "1234.5", "99999999999999.9999", "-99999999999999.9999")
  expect echo(:number, number) == number
}

test "a number is exact, however it's written" {
  expect echo(:number, each("1500.00", "1.5e3", "1500.000000")) == "1500"
  expect echo(:number, each("0.00001", "100000000000000", "-100000000000000", "1e999")) is none
}

test "a value of another kind is refused" {
  expect echo(:text, each("1", "true", `["a"]`)) is none
  expect echo(:number, each(`"1"`, "true")) is none
  expect echo(:date, each(`"2027-02-29"`, `"1/3/27"`, "20270301")) is none
  expect echo(:boolean, each(`"true"`, "1")) is none
  expect echo(:person, each(`""`, `"a b"`, "17")) is none
}

test "a text is neither blank nor over 1,000 bytes" {
  expect echo(:text, json.quote("a".repeat(1_000))) is not none
  expect echo(:text, each(json.quote("a".repeat(1_001)), `""`, `" \t"`, `"\u00a0"`)) is none
}

test "whatever its characters, a text is accepted just when there's something to see" {
  // Unicode counts these as letters, but they only hold a place in a Korean syllable.
  fillers = ['\u{115f}', '\u{1160}', '\u{3164}', '\u{ffa0}']
  for code in 0..=0x10ffff {
    char = Char.of(u32(code)) else continue
    label = unicode.category(char).label
    if label == "Cn" { continue }  // It isn't a character yet.

    alone = json.quote("{char} {char}")
    if label.starts_with("Z") or label is "Cc" | "Cf" or fillers.has(char) {
      expect echo(:text, alone) is none
    } else if not label.starts_with("M") {  // Some marks show, and some only pick a letter's shape.
      expect echo(:text, alone) == alone
    }

    beside_letter = json.quote("{char}a{char}")
    expect echo(:text, beside_letter) == beside_letter
  }
}

fn are_duplicates(one: Str, other: Str) -> Bool { Value.text(one).key() == Value.text(other).key() }

test "whatever the character, it counts as a space, as nothing, or as what can be seen" {
  ignorable = unicode.property_ranges("Default_Ignorable_Code_Point") else panic("it's a property")
  for code in 0..=0x10ffff {
    char = Char.of(u32(code)) else continue
    label = unicode.category(char).label
    is_ignorable = ignorable.chunks(2).any(range => range[0] <= code <= range[1])
    if label == "Cn" and not is_ignorable { continue }  // It isn't a character yet.

    if label.starts_with("Z") or char is '\t'..='\r' | '\u{85}' {
      expect are_duplicates("{char}a{char}b{char} \u{200b}{char}c{char}", "a b c")
      expect not are_duplicates("a{char}b", "ab")
    } else if label is "Cc" | "Cf" or is_ignorable {
      expect are_duplicates("{char} a{char}b {char} e{char}\u{301} {char}", "ab é")
    } else {
      expect not are_duplicates("a{char}b", "ab") and not are_duplicates("a{char}b", "a b")
    }
  }
}

test "the comparison of texts has the limits that README.md gives" {
  expect not are_duplicates("YILMAZ", "Yılmaz") and are_duplicates("YILMAZ", "Yilmaz")
  expect not are_duplicates("cleo", "\u{441}leo")
  expect not are_duplicates("A1", "A1\u{2800}") and echo(:text, "\"\u{2800}\"") is not none
}
