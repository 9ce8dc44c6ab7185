// Saves a board as its marks and the results that it holds, and makes it again from those.

part of board

fn Slot.mark(self) -> Mark {
  match self {
    :open => :open
    :held(_) => :held
    :spent => :spent
    :taken => :taken
  }
}

pub fn Board.mark(self, step: Size) -> Mark { @slots[step].mark() }

pub fn Board.marks(self) -> List<Mark> {
  claim result.size == @slots.size and every step, slot in @slots { result[step] == slot.mark() }
  claim are_possible(@plan, result)

  @slots.map(slot => slot.mark())
}

// Returns the result of each step whose mark is `held`, in order.
pub fn Board.held_results<V: Owned + Copy>(self) -> List<V> {
  claim @is_saved_as(@marks(), result)

  var results = List<V>()
  for step, slot in @slots {
    invariant are_saved_as(@slots[..step], @marks()[..step], results)

    if slot is :held(value) { results.push(value) }
  }

  results
}

// Makes a board again from its `marks` and `held_results`. Returns none if no board with this plan
// could have given them.
pub fn Board.restore(
  take run: RunId,
  take plan: Plan,
  marks: [Mark],
  take results: List<V>,
) -> Board<V>? {
  claim if result is some(board) { board.run == old run and identical(board.plan, old plan) }
  claim if result is some(board) { board.is_saved_as(marks, old results) }
  claim (result is not none)
    == (are_possible(old plan, marks) and old results.size == marks.count(mark => mark is :held))
  claim never panics

  if marks.size != plan.steps.size or results.size != marks.count(mark => mark is :held) {
    return none
  }

  users = users_of(plan)
  for step in 0..marks.size {
    if not is_possible(plan, users, marks, step) { return none }
  }

  parts_taken = count_taken(marks, plan.first_answer())
  slots = filled_slots(marks, results)
  prove slots.size == marks.size and every step, slot in slots {
    (slot is :open) == (marks[step] is :open) and (slot is :spent) == (marks[step] is :spent)
  }

  due = due_set(plan, slots)
  open_count = slots.count(slot => slot is :open)
  Board { run, plan, users, slots, due, open_count, parts_taken }
}

// Whether a run could have left a step with its mark, beside the marks that the others have.
fn is_possible(plan: Plan, users: [List<Size>], marks: [Mark], step: Size) -> Bool {
  proved require are_users(plan, users) and step < marks.size and marks.size == plan.steps.size
  claim result == could_leave(plan, marks, step)

  first_answer = plan.first_answer()
  was_released = plan.steps[step].inputs().all(input => marks[input] is not :open)

  // A result that no step uses is a part of the answer.
  is_needed = users[step].is_empty() or users[step].any(user => marks[user] is :open)
  match marks[step] {
    :open => true
    :held => was_released and is_needed
    :spent => was_released and not is_needed
    :taken =>
      was_released and (step == first_answer or (step > first_answer and marks[step - 1] is :taken))
  }
}

// Counts the parts of the answer that have been taken, which begin at step `first_answer`.
fn count_taken(marks: [Mark], first_answer: Size) -> Size {
  proved require first_answer <= marks.size and every step, mark in marks {
    if mark is :taken {
      step == first_answer or (step > first_answer and marks[step - 1] is :taken)
    }
  }

  claim first_answer + result <= marks.size
  claim every step, mark in marks {
    (mark is :taken) == (first_answer <= step < first_answer + result)
  }

  var count = 0
  for step in first_answer..marks.size {
    if marks[step] is :taken { count += 1 }
  }

  count
}

// Gives the next of the results to each mark that's `held`.
fn filled_slots<V: Owned>(marks: [Mark], take results: List<V>) -> List<Slot<V>> {
  proved require results.size == marks.count(mark => mark is :held)
  claim are_saved_as(result, marks, old results)

  var slots = List<Slot<V>>()
  results.reverse()
  for step, mark in marks {
    // The results that are left belong to the marks that are left.
    invariant results.size == marks[step..].count(later => later is :held)
    invariant every at, value in results {
      identical(value, (old results)[old results.size - 1 - at])
    }

    invariant are_saved_as(slots, marks[..step], (old results)[..old results.size - results.size])

    slots.push(match mark {
      :open => :open
      :held => :held(results.pop() else panic("each mark that's held has a result"))
      :spent => :spent
      :taken => :taken
    })
  }

  slots
}
