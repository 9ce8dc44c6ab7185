// A source of the user's own: the lines of a text, which is only ever cut between two lines.
import splitjobs { Count, Splittable }

pub type Lines { text: Frozen<Text>, start: Size, end: Size }

// A byte order mark at the start of the text isn't part of its first line.
pub fn Lines.new(take text: Text) -> Lines {
  end = text.size
  start = end - text.trim_prefix("\u{feff}").size
  Lines { text: Frozen.of(text), start, end }
}

pub Lines is Splittable {
  Item = Str

  // Counting the lines would take a pass of its own, so the work is measured in bytes.
  fn size(self) -> Count { @end - @start }

  // Cuts at the end of the line that has the byte before `at`.
  fn split_off(edit self, at: Count) -> Lines? {
    from = @start + at - 1
    cut = from + (try @text.bytes[from..@end].find('\n')) + 1
    if cut == @end { return none }
    rest = Lines { text: @text, start: cut, end: @end }
    @end = cut
    rest
  }

  // A line has to be the same wherever the text is cut. So this splits the piece's bytes, since a
  // Str's `lines` would drop a byte order mark from the start of each piece.
  fn each<E>(self, visit: fn(Str) fails E) fails E {
    for line in @text.bytes[@start..@end].lines() {
      visit(line.utf8() else panic("a line ends between two characters"))
    }
  }
}
