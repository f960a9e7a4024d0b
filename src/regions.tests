import ./samples { regions_text }

test "today's list gives its codes and regions" {
  list = RegionList.parse("# A comment.\r\n\r\n{regions_text}")
  expect list.codes(:languages) == ["de", "en", "fr"]

  meanings = list.meanings(:countries)
  expect meanings["DACH"] == :only(Set.of(["AT", "CH", "DE"]))
  expect meanings["US"] == :only(Set.of(["US"]))
  expect meanings["WORLD"] == scope.everything()
  expect not meanings.has("PRINT")
}

fn refusal(last_line: Str) -> Text {
  _ = RegionList.parse("{regions_text}\n{last_line}") catch e {
    return "{e.line else 0}: {e.message}"
  }

  "accepted"
}

test refusal {
  "countries ISLES GB IE"    => "7: expected `KIND NAME = CODES`"
  "ISLES = GB IE"            => "7: expected `KIND NAME = CODES`"
  "places ISLES = GB IE"     => "7: \"places\" isn't languages, countries or editions"
  "countries UK&I = GB IE"   => "7: \"UK&I\" isn't a name"
  "countries ISLES = GB, IE" => "7: \"GB,\" isn't a code"
  "countries ISLES = UK IE"  => "7: UK isn't listed in countries WORLD"
  "countries ISLES ="        => "7: ISLES has no members"
  "countries EU = FR"        => "7: EU is defined twice"
  "countries GB = GB IE"     => "7: GB is already a code"
}

test "each kind has to list its codes" {
  expect RegionList.parse("languages ALL = en") fails BadInput {
    line: none,
    message: "there's no line for countries WORLD",
  }
}
