import printf
import ./samples { read_deals }

test "case, spacing and the kind of apostrophe don't make another title" {
  expect title_key("L’Été  Noir") == title_key("l'e\u{301}té\u{a0}noir")
  expect title_key("Salt") != title_key("Salt II")
}

test is_one_book {
  "Salt Road", "Salt \u{200b}Road"   => true
  "Salt Road", "Salt\u{200b}Road"    => true
  "Sel : la route", "Sel: la route"  => true
  "Salz\u{ad}straße", "SALZSTRASSE"  => true
  "Été", "E\u{200d}\u{301}te\u{301}" => true
  "Işık İpek", "IŞIK ipek"           => true
  "Οδός", "ΟΔΌΣ"                     => true
  "The ﬁrst…", "The first..."        => true
  "１Ｑ８４", "1Q84"                 => true
  "“Salt”", "« Salt »"               => true
  "“Salt”", "'Salt'"                 => true
  "Salt Road", "Salt\u{2800}Road"    => true
  "Salt 1", "Salt 2"                 => false
  "Résumé", "Resume"                 => false
  "We’ll", "Well"                    => false
  "C++", "C"                         => false
  "三体", "三國"                     => false
  "がき", "かき"                     => false
}

test "every kind of apostrophe is the same" {
  for c in "‘’‚‛ʹʻʼ′`´＇\u{ff40}ʽʾʿ\u{02ee}\u{02ba}՚׳\u{05f4}ꞌꞋ\u{2035}\u{2036}‴❛❜\u{275d}\u{275e}〈〉《》".chars {
    expect is_one_book("{c}Tis", "'Tis")
  }
}

test "every kind of dash is the same" {
  for c in "‐‑‒–—―−－⁃~～".chars { expect is_one_book("Catch{c}22", "Catch-22") }
}

// Returns the characters that have one of these Unicode properties.
fn chars_with(properties: [Text]) -> List<Char> {
  properties.flat_map(property => {
    bounds = unicode.property_ranges(property) else panic("Unicode has this property")
    var found = List<Char>()
    for range in bounds.chunks(2) {
      for code in range[0]..=range[1] { found.push(Char.of(u32(code)) else continue) }
    }

    found
  })
}

test "no space or invisible character makes another title" {
  unseen = chars_with(["White_Space", "Cc", "Default_Ignorable_Code_Point"])
  expect unseen.has('\u{200b}')
  expect unseen.filter(c => not is_one_book("{c}Sa{c}lt{c}", "Salt")) == []
}

test "a title loses just the characters that printing would replace, and is invisible if its key is" {
  all = chars_with(["Any"]).map(c => "{c}")
  expect all.size > 1_000_000
  expect all.filter(c => {
    printable_title(c) != if printf.replace_control_chars(c) == c { c } else { "" }
  }) == ["\t"]

  expect all.filter(c => is_invisible(c) != title_key(c).is_empty()) == []
}

test "no mark that Unicode calls a quotation mark or a dash makes another title" {
  (property, plain_mark) = each(("Quotation_Mark", "'"), ("Dash", "-"))
  marks = chars_with([property])
  expect marks.size > 20
  expect marks.filter(c => {
    not ["A{c}B", "A{c}{c}B"].all(title => is_one_book(title, "A{plain_mark}B"))
  }) == []
}

test "no letter's case or encoding makes another title" {
  letters = chars_with(["Lu", "Ll", "Lt"]).map(c => "{c}")
  expect letters.has("ß")
  expect letters.filter(letter => {
    forms = [unicode.upper(letter), unicode.lower(letter), unicode.nfd(letter)]
    not forms.all(form => is_one_book(form, letter))
  }) == []
}

test "titles that differ in a letter or a digit are two books" {
  chars = "abcdefghijklmnopqrstuvwxyz0123456789éèñøабвαβγ".char_list()
  expect Set.of(chars.map(c => title_key("Salt {c}"))).size == chars.size
}

// Gives each title a deal, numbered from 0, and returns the IDs in each set of near titles.
fn near_ids(titles: [Text]) -> List<Text> {
  var text = ""
  for id, title in titles {
    text.add("{id} | {title} | B | 2021-01-01 | 2021-01-01.. | exclusive | en | GB | ALL\n")
  }

  all_deals = read_deals(text) catch _ { panic("they're valid") }
  _ = gather(all_deals) catch near {
    return near.sets.map(set => set.map(first => first.source).join(" "))
  }

  []
}

test near_ids {
  []                                       => []
  ["Résumé", "RÉSUMÉ", "Resume", "Résume"] => ["0 2 3"]
  ["We’ll", "Salt!", "Tides", "Salt", "Well"] => ["0 4", "1 3"]
  ["Catch-22", "Catch 22"]                 => ["0 1"]
  ["?", "!"]                               => ["0 1"]
  ["Part ⑴", "Part 1"]                     => ["0 1"]
  ["C++", "C", "Øl", "Ol", "がき", "かき"] => []
  ["ᾠδή", "ωδη"]                           => ["0 1"]
  ["ᾠδή", "ΩΙΔΗ"]                          => ["0 1"]
  ["ᾠδή", "ᾠδή!"]                          => ["0 1"]
  ["ὨΙΔΉ", "ᾠδή", "ωδη"]                   => ["0 2"]
  ["ωιδη", "ωδη"]                          => []
}

test "no punctuation mark, quotation mark or dash is left in a bare key" {
  marks = chars_with(["P", "Quotation_Mark", "Dash"])
  expect marks.has('§')
  expect marks.filter(c => bare_key("{c}A{c}B{c}") != "ab") == []
}

test "any other mark or symbol is left in a bare key" {
  others = chars_with(["M", "S"]).filter(c => {
    // The rest are spellings of other characters, or count as one of those that are left out.
    unicode.nfkd("{c}") == "{c}" and plain_char(c) == c and not 0x300 <= Int(c) <= 0x36f
  })

  expect others.has('+') and others.has('\u{941}') and others.has('\u{1ab0}')
  expect others.filter(c => bare_key("A{c}B") == "ab") == []
}
