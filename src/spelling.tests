// Each of these four tests has a case that only its own match in `find` gets right.
test "a word that's typed as it's shown is that word, though it would have been another earlier" {
  expect find("ven!", ["ven", "ven!"]) == "ven!"
}

test "a spelling says the word that it said earlier, with any of the marks that didn't count" {
  mark = each("!?.,…\"'‘’‚‛“”„\u{201f}«»‹›「」『』\u{ff02}\u{ff07}".char_list())
  expect find("{mark}¡VEN{mark}", ["ven", "¡ven"]) == "¡ven"
}

test "otherwise it says the word that has no punctuation at its ends" {
  expect find(each("(ven)", "¿VEN?"), ["¡ven", "ven"]) == "ven"
  expect find("(Fuß)", ["¡fuss", "fuss"]) == "fuss"
}

test "failing that, it says the first word that it's a spelling of" {
  expect find("ven", ["zib", "¡ven", "(ven)"]) == "¡ven"
  expect find("FUSS", ["fuß"]) == "fuß"
  expect find("zib", ["ven"]) is none and find(";)", [":)"]) is none
}

test "a spelling of a thing's name is that name, unless it's an earlier game's word" {
  expect key_as_name("(DOG)!", ["zib"]) == "dog"
  expect key_as_name("(DOG)!", ["(dog)"]) == "(dog)"
}
