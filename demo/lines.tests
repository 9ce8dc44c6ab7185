import splitjobs { Policy, split }

test "the pieces have each line whole, and in order" (texts: List<Text>, policy: Policy) {
  text = texts.join("\n")
  var seen = List<Text>()
  for piece in split(Lines(text), policy) { piece.each(line => seen.push(line)) }
  expect seen == text.lines().map(line => "{line}")
}

// Each kind of character that reading lines treats specially, and a narrow and a wide one that it
// doesn't.
const characters: List<Text> = ["\n", "\r", "\u{feff}", "a", "é"]

fn texts_of_length(length: Size) -> List<Text> {
  if length == 0 { return [""] }
  texts_of_length(length - 1).flat_map(text => characters.map(last => text + last))
}

test "however a short text is cut, its pieces have the lines of the whole" {
  for text in texts_of_length(each(0..=5)) {
    for count in 1..=text.size + 1 {
      var seen = List<Text>()
      for piece in split(Lines(text), :pieces(count)) { piece.each(line => seen.push(line)) }
      expect seen == text.lines().map(line => "{line}")
    }
  }
}

expect split(Lines("ab\ncd\nef\n"), :pieces(3)).map(piece => piece.size()) == [3, 3, 3]
