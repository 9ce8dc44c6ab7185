import splitjobs { Splittable }

pub fn listed<S: Splittable of Copy + Owned>(source: S) -> List<S.Item> {
  var visited = List<S.Item>()
  source.each(item => visited.push(item))
  visited
}
