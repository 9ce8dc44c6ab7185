import splitjobs { Policy, split }

test "the pieces have each line whole, and in order" (texts: List<Text>, policy: Policy) {
  text = texts.join("\n")
  var seen = List<Text>()
  for piece in split(Lines(text), policy) { piece.each(line => seen.push(line)) }
  expect seen == text.lines().map(line => "{line}")
}

expect split(Lines("ab\ncd\nef\n"), :pieces(3)).map(piece => piece.size()) == [3, 3, 3]
