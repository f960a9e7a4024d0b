const today = """
  languages ALL = en
  editions ALL = ebook
  countries WORLD = A B C D E F G H I J K L M N O P
  countries BIG = A B C D E F G H I
  countries SMALL = A B C D
  countries EDGE = I J K
  """

fn sample() -> Abbreviator { Abbreviator(RegionList.parse(today), :countries) }

fn short(codes: Str) -> Text { sample().write(codes.words().map(code => "{code}")) }

test short {
  "P A"                             => "A, P"
  "A B C D"                         => "SMALL"
  "A B C D I J K P"                 => "SMALL, EDGE, P"
  "A B C D E F G H"                 => "BIG ex (I)"
  "E F G H I"                       => "BIG ex (SMALL)"
  "A B C D E F G H I J K L M N O P" => "WORLD"
  "A B C D E F G H I J K L M N O"   => "WORLD ex (P)"
  "A J K L M N O P"                 => "WORLD ex (BIG ex (A))"
}

test "any codes are written exactly, and with no more names than a plain list" (chosen: u16) {
  abbreviator = sample()
  codes = abbreviator.codes.filter(code => (chosen >> (code[0] - 'A')) & 1 == 1)
  if codes.is_empty() { return }
  terms = shorthand.parse(abbreviator.write(codes))
  covered = shorthand.expand(terms, abbreviator.meanings)
  expect abbreviator.codes.filter(code => covered.has(code)) == codes
  expect shorthand.names_in(terms).size <= codes.size
}

fn letters(chosen: u8) -> List<Text> {
  "ABCDEFGH".char_list().filter(c => (chosen >> (Int(c) - 65)) & 1 == 1).map(c => "{c}")
}

test "any codes can be written, however the regions overlap" (regions: List<u8>, chosen: u8) {
  if chosen == 0 { return }
  var text = "languages ALL = en\neditions ALL = ebook\ncountries WORLD = A B C D E F G H"
  for index, members in regions {
    if members != 0 {
      text.add("\ncountries R{index} = {letters(members).join(" ")}")
    }
  }

  list = RegionList.parse(text)
  terms = shorthand.parse(Abbreviator(list, :countries).write(letters(chosen)))
  covered = shorthand.expand(terms, list.meanings(:countries))
  expect letters(255).filter(code => covered.has(code)) == letters(chosen)
}

test "the check refuses shorthand that says more, less or nothing" {
  expect sample().reads_as("EDGE", ["K", "J", "I"])
  expect not sample().reads_as(each("EDGE, A", "I, J", "WORLD", "EDGES", ""), ["I", "J", "K"])
}
