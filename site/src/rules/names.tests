test "a name is trimmed, and then has 1 to 40 characters of any kind" {
  letter = each("a", "é", "e\u{301}", "🔔", "👩‍👩‍👧")
  expect read(" {letter}\u{a0}", []) == letter
  expect read("  {letter.repeat(40)} ", []) == letter.repeat(40)
  expect read(letter.repeat(41), []) fails :too_long(41)
}

test "spaces alone are no name" {
  expect read(each("", "   ", "\u{a0}\u{3000}"), []) fails :blank
}

test "a name is one line" {
  line_end = each("\n", "\r", "\u{b}", "\u{c}", "\u{85}", "\u{2028}", "\u{2029}", "\u{0}")
  expect read(each("a{line_end}b", "ab{line_end}"), []) fails :not_one_line
}

test "a name is taken whatever its case, and its accents count" {
  others: List<Name> = ["Gong", "Sléndro"]
  expect read(" gong ", others) fails :taken("Gong")
  expect read(each("SLÉNDRO", "Sle\u{301}ndro"), others) fails :taken("Sléndro")
  expect read("Slendro", others) == "Slendro"
}

fn free_of(wanted: Str, taken: [Text]) -> Text { free(Name(wanted), Set.of(taken.map(key_of))) }

test "a name that's taken gets the lowest free number from 2" {
  expect free_of("Gong", ["Gong 2"]) == "Gong"
  expect free_of("Gong", ["gong", "Gong 3"]) == "Gong 2"
  expect free_of("Gong", ["Gong", "GONG 2", "Gong 4"]) == "Gong 3"
  expect free_of("Gong 2", ["Gong 2"]) == "Gong 2 2"
}

test "a long name is cut short to fit its number, between characters" {
  letter = each("a", "e\u{301}", "🔔")
  var taken: List<Text> = [letter.repeat(40)]
  for number in 2..=11 {
    taken.push(free_of(taken[0], taken))
    expect taken.last() == "{letter.repeat(if number < 10 { 38 } else { 37 })} {number}"
  }

  spaced = "{letter.repeat(37)} bc"
  expect free_of(spaced, [spaced]) == "{letter.repeat(37)} 2"
}

test "any name can be numbered" (start: Text, filling: u8) {
  name = read("{start}{"x".repeat(filling % 41)}", []) catch _ { return }
  expect free_of(name, [name]).ends_with(" 2")
}
