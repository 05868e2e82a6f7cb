import unicode

test "a release has a name, a time and the rest of the line as its text" {
  expect parse_request("RELEASE heron now Héron,  1 of 40")
    == :release("heron", :now, none, "Héron,  1 of 40")
  expect parse_request("RELEASE heron 1970-01-01T01:00:02+01:00 x")
    == :release("heron", :at(Moment.from_seconds(2)), none, "x")
}

test "a window may have a closing time, which can't be now" {
  expect parse_request("RELEASE heron now/1970-01-01T01:00:09+01:00 a/b")
    == :release("heron", :now, Moment.from_seconds(9), "a/b")

  end = "2030-03-01T12:00:00Z"
  for window in ["/", "now/", "now/now", "/{end}", "soon/{end}", "now/{end}/", "now/{end}/{end}"] {
    expect parse_request("RELEASE heron {window} x") fails :time
  }
}

test "a malformed release is refused, with the part that's wrong" {
  expect parse_request("RELEASE") fails :unknown
  expect parse_request("RELEASE a/b now x") fails :name
  expect parse_request("RELEASE {"n".repeat(65)} now x") fails :name
  expect parse_request("RELEASE heron") fails :time
  expect parse_request("RELEASE heron 2030-01-01T12:00:00 x") fails :time
  expect parse_request("RELEASE heron now") fails :text
  expect parse_request("RELEASE heron now a\rPING 1") fails :text
  expect parse_request("RELEASE heron now {"x".repeat(1_001)}") fails :text
  expect parse_request(concat(["RELEASE heron now ", [0xff]])) fails :text
}

test "no line makes the parser panic" (start: Bool, rest: List<u8>) {
  _ = parse_request(concat([if start { "RELEASE " } else { "" }, rest])) catch _ { return }
}

test "a text can't hide a second line behind a control character that isn't ASCII" {
  expect parse_request("RELEASE heron now Dusk\u{85}ANNOUNCE egret Dawn") fails :text
}

test "of all characters, a text is refused for just those that Unicode calls controls or line breaks" {
  for code in 0..=0x10ffff {
    char = Char.of(u32(code)) else continue
    line = "RELEASE heron now a{char}b"
    if unicode.category(char) is :control | :line_separator | :paragraph_separator {
      expect parse_request(line) fails :text
    } else {
      expect parse_request(line) == :release("heron", :now, none, "a{char}b")
    }
  }
}
