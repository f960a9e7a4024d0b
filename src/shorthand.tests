const countries: List<Text> = ["DE", "FR", "GB", "IE", "US"]

fn sample_meanings() -> Meanings {
  var meanings: Meanings = Map.of(countries, code => (code, Scope.only(Set.of([code]))))
  meanings["WORLD"] = scope.everything()
  meanings["EU"] = :only(Set.of(["DE", "FR", "IE"]))
  meanings
}

fn expanded(text: Str) -> Text {
  covered = expand(parse(text), sample_meanings())
  countries.filter(code => covered.has(code)).join(" ")
}

test expanded {
  "FR,DE , FR"                       => "DE FR"
  "FR,\u{b}DE"                       => "DE FR"
  "EU ex (FR), US"                   => "DE IE US"
  "EU ex (FR), FR"                   => "DE FR IE"
  "EU ex (US)"                       => "DE FR IE"
  "WORLD ex(EU ex(IE),US)"           => "GB IE"
  "WORLD ex (WORLD ex (EU ex (IE)))" => "DE FR"
  "WORLD ex (EU), WORLD ex (FR, US)" => "DE GB IE US"
  "EU ex (WORLD)"                    => ""
}

test "WORLD covers a country that nobody has listed" {
  expect expand(parse("WORLD ex (EU)"), sample_meanings()).has("MN")
}

test "an unknown name is refused, even in an exception" {
  expect expanded("WORLD ex (EU ex (UK))") fails UnknownName { name: "UK" }
  expect expanded("fr") fails UnknownName { name: "fr" }
}

test "malformed shorthand is refused" {
  text = each("", "FR,", "FR DE", "EU ex FR", "EU ex ()", "EU ex (FR", "EU ex (FR) ex (DE)", "(FR)")
  expect parse(text) fails Malformed { .. }
}

test "shorthand is written as it was read" {
  text = "WORLD ex (EU ex (IE, FR), US), DE"
  expect write(parse(text)) == text
}

// Names that could be taken for the keyword, or for each other.
type Name = ex | exe | rex | e
type Sketch { name: Name, exceptions: List<Sketch> }

fn terms_of(sketches: [Sketch]) -> List<Term> {
  sketches.map(sketch => Term { name: sketch.name.name, exceptions: terms_of(sketch.exceptions) })
}

test "any terms read back as they were written, however they're spaced" (
  first: Sketch,
  rest: List<Sketch>,
) {
  terms = terms_of([first]) + terms_of(rest)
  text = write(terms)
  expect parse(text) == terms
  expect parse(text.replace(", ", ",").replace(" (", "(")) == terms
  expect parse(text.replace(",", " ,").replace("(", "(\t").replace(")", " ) ")) == terms
}

fn nested(levels: Int) -> Text { "EU ex (".repeat(levels - 1) + "FR" + ")".repeat(levels - 1) }

test "exceptions nest 200 levels deep" {
  expect expanded(nested(200)) == "DE IE"
  expect parse(nested(201)) fails Malformed { message: "the exceptions are nested too deeply" }
}
