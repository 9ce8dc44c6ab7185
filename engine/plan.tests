// Carries out a plan on lists of piece numbers, which show any piece that's lost or out of order.
fn results(plan: Plan) -> List<List<Int>> {
  var done = List<List<Int>>()
  for step in plan.steps {
    done.push(match step.work {
      :total(piece) | :list(piece, none) => [piece]
      :list(piece, some(before)) => done[before] + [piece]
      :combine(left, right) => done[left] + done[right]
    })
  }

  done.split_off(done.size - plan.answer_count)
}

// The number of steps in the longest chain, where each needs the one before it.
fn depth(plan: Plan) -> Int {
  var depths = List<Int>()
  for step in plan.steps {
    depths.push(1 + (step.inputs().map(input => depths[input]).max() else 0))
  }

  depths.max() else 0
}

test "a reduction combines each piece once, in order" {
  for count in 1..=70 {
    plan = Plan.reduction(count)
    expect results(plan) == [List.filled_by(count, piece => piece)]
    expect plan.steps.size == 2 * count - 1
  }
}

test "a reduction's longest chain grows with the logarithm of its pieces" {
  expect depth(Plan.reduction(1024)) == 11 and depth(Plan.reduction(1025)) == 12
}

test "a collection lists each piece, and no step waits for another" {
  expect results(Plan.collection(3)) == [[0], [1], [2]] and depth(Plan.collection(3)) == 1
}

test "a scan lists each piece after exactly the ones before it" {
  for count in 1..=70 {
    expect results(Plan.scan(count))
      == List.filled_by(count, last => List.filled_by(last + 1, piece => piece))
  }
}

test "a scan has at most four steps for each piece, and each result is used" {
  for count in 1..=70 {
    steps = Plan.scan(count).steps
    expect steps.size <= 4 * count
    for number in 0..steps.size - count { expect steps.any(step => step.inputs().has(number)) }
  }
}

test "a scan's longest chain grows with the logarithm of its pieces" {
  expect depth(Plan.scan(each(1023, 1024, 1025))) <= 2 * 10 + 1
}
