expect name_key(" TIC  123") == name_key("tic123")
expect name_key("BD+20 307") != name_key("BD-20 307")

fn chars_with(property: Str) -> List<Char> {
  ranges = unicode.property_ranges(property) else panic("Unicode has this property")
  var chars = List<Char>()
  for range in ranges.chunks(2) {
    for code in range[0]..=range[1] {
      chars.push(Char.of(u32(code)) else panic("no surrogate has this property"))
    }
  }

  chars
}

test "no space or control of any kind changes a name's key" (start: Text, end: Text) {
  for unseen in chars_with("White_Space") + chars_with("Control") + chars_with("Format") {
    expect name_key("{start}{unseen}{end}") == name_key("{start}{end}")
  }
}

test "a character counts in a name just if it can be seen" {
  ignorable = Set.of(chars_with("Default_Ignorable_Code_Point"))
  for char in ignorable { expect name_key("{char}").is_empty() }
  for char in chars_with("Letter") + chars_with("Number") + chars_with("Punctuation") {
    expect name_key("{char}").is_empty() == ignorable.has(char)
  }
}

test "every dash in a name is a hyphen, and nothing else on a keyboard is" {
  for dash in chars_with("Dash") { expect name_key("BD{dash}20") == name_key("BD-20") }
  for char in chars_with("ASCII") {
    expect (name_key("BD{char}20") == name_key("BD-20")) == (char == '-')
  }
}

test "a raised, wide or styled character in a name is the plain one" {
  for kind in ["Letter", "Number", "Punctuation", "Symbol"] {
    for char in chars_with(kind) {
      expect name_key("{char}") == name_key(unicode.nfkc("{char}"))
    }
  }
}

test "a name is safe to show unless it has a control, a line break or a change of direction" {
  // A mark has a direction, as a letter does, and doesn't change that of the text after it.
  marks: List<Char> = ['\u{61c}', '\u{200e}', '\u{200f}']
  kinds = ["Control", "Line_Separator", "Paragraph_Separator", "Bidi_Control"]
  refused = Set.of(kinds.flat_map(kind => chars_with(kind)).filter(char => not marks.has(char)))
  for code in 0..=0x10_ffff {
    char = Char.of(u32(code)) else continue
    expect is_safe_to_show("π{char}1") == not refused.has(char)
  }
}
