// Reads, writes and expands shorthand such as `WORLD ex (EU ex (IE), US)`.
import scan
import ./scope { Scope }

// A code or a region, less whatever its exceptions cover.
pub data Term { name: Text, exceptions: List<Term> = [] }

// What each name stands for on one date.
pub type Meanings = Map<Text, Scope>

pub data Malformed { message: Text }
pub data UnknownName { name: Text }

const name_bytes = ascii_set_where(c => c is 'a'..='z' | 'A'..='Z' | '0'..='9' | '_' | '-')

pub fn is_name(text: Str) -> Bool {
  not text.is_empty() and text.bytes.all(byte => name_bytes.has(byte))
}

fn parse_list(edit input: scan.Scanner) -> List<Term> {
  max_depth 200  // Both this reader and the old one have room on their stacks for this many.

  var terms = List<Term>()
  loop {
    var term = Term { name: input.eat_word(name_bytes) }
    if term.name.is_empty() { fail input.error("expected a name") }

    // Without parentheses, nobody could tell whether `EU ex FR, DE` leaves out DE.
    if input.eat_keyword("ex", name_bytes) {
      input.expect_token("(")
      term.exceptions = parse_list(edit input)
      input.expect_token(")")
    }

    terms.push(term)
    if not input.eat_token(",") { return terms }
  }
}

pub fn parse(text: Str) -> List<Term> {
  spaced = text.replace("\u{b}", " ")  // The old reader takes a vertical tab for a space.
  var input = scan.new(spaced)
  {
    terms = parse_list(edit input)
    input.expect_end()
    terms
  } catch e {
    fail match e {
      scan.ParseError(error) => Malformed { message: error.message }
      TooDeep(_) => Malformed { message: "the exceptions are nested too deeply" }
    }
  }
}

pub fn write(terms: [Term]) -> Text {
  terms
    .map(term => {
      if term.exceptions.is_empty() {
        term.name
      } else {
        "{term.name} ex ({write(term.exceptions)})"
      }
    })
    .join(", ")
}

// Whether `name` is used, at any depth.
pub spec fn mentions(terms: [Term], name: Text) -> Bool {
  any term in terms { term.name == name or mentions(term.exceptions, name) }
}

pub fn names_in(terms: [Term]) -> List<Text> {
  claim every name: Text { result.has(name) == mentions(terms, name) }

  var names = List<Text>()
  for term in terms {
    names.push(term.name)
    names.append(names_in(term.exceptions))
  }

  names
}

// What shorthand means: a term covers a code if its name does and its exceptions don't.
pub spec fn covers(terms: [Term], meanings: Meanings, code: Text) -> Bool {
  any term in terms {
    meanings.get(term.name) is some(named)
      and named.has(code)
      and not covers(term.exceptions, meanings, code)
  }
}

pub fn expand(terms: [Term], meanings: Meanings) -> Scope {
  claim succeeds == every name: Text {
    if mentions(terms, name) { meanings.has(name) }
  }

  claim if succeeds {
    every code: Text { result.has(code) == covers(terms, meanings, code) }
  }

  var covered = scope.nothing()
  for term in terms {
    named = meanings.get(term.name) else fail UnknownName { name: term.name }
    covered = covered.union(named.without(expand(term.exceptions, meanings)))
  }

  covered
}
