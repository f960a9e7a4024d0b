fn numbered(text: Str) -> Text {
  found = entries(text) catch e { return "refused at {e.line else 0}" }
  found.map(line => "{line.number}:{line.text}").join(" ")
}

test numbered {
  ""                            => ""
  "a\n\n \t\nb"                 => "1:a 4:b"
  "\u{feff}# c\r\n a \r\n#\r\n" => "2:a"
  "# c\r\r\na\r"                => "2:a"
  "  # c\n#1\n#\tc\na # c"      => "2:#1 3:#\tc 4:a # c"
  "\u{a0}\n\u{feff}# c"         => "1:\u{a0} 2:\u{feff}# c"
}

test "no kind of line break hides an entry in a comment" {
  ending = each("\r", "\u{b}", "\u{c}", "\u{85}", "\u{2028}", "\u{2029}")
  expect numbered("a\n# c{ending}b\n") == "refused at 2"
  expect numbered("#{ending}b") == "1:#{ending}b"
}
