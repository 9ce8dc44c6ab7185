// Keeps track of a plan as its results come in: which steps are due, which results are refused, and
// when a result is no longer needed. It never looks inside a result.
//
// A step is *released* once each step that it needs has a result, and is then *due* until it has
// one of its own. A part of the answer is *ready* when it can be taken.
//
// A function with a `proved require` has to be `internal`, which is why this file sits beside its
// callers. If it were `pub`, each user's release would have to prove the package again.

part board/public_types
part board/saving
part board/terms
part proofs/board

import ./engine/plan { Plan }
import ./engine/step_set { StepSet, same_steps_alike }

// A result is spent, and its memory freed, once each step that needs it has a result of its own.
// Until then it's kept, so that a job that was lost can be made again. A result that's part of the
// answer is kept until it's taken.
type Slot<V: Owned> = open | held(V) | spent | taken

pub type Board<V: Owned> {
  pub readonly run: RunId,
  pub readonly plan: Plan,
  users: List<List<Size>>,  // For each step, the steps that need its result.
  slots: List<Slot<V>>,
  due: StepSet,  // Kept so that a request needn't look at the other steps.
  pub readonly open_count: Size,
  pub readonly parts_taken: Size,
}
  claim @slots.size == @plan.steps.size and are_users(@plan, @users)
  claim @open_count == @slots.count(slot => slot is :open)
  // A result is dropped just when the last step that needs it is done. No step needs a part of the
  // answer (Plan claims that), so one of those is never dropped.
  claim every step, slot in @slots {
    (slot is :spent)
      == (not @users[step].is_empty() and every user in @users[step] { @slots[user] is not :open })
  }
  // No step is done before its inputs.
  claim every step, slot in @slots {
    if slot is :open {
      every user in @users[step] { @slots[user] is :open }
    }
  }
  // The answer's parts are taken in order, and no other result is ever taken.
  claim @parts_taken <= @plan.answer_count and every step, slot in @slots {
    (slot is :taken) == (@plan.first_answer() <= step < @plan.first_answer() + @parts_taken)
  }
  claim is_due_set(@due, @plan, @slots)

pub fn Board.new(take run: RunId, take plan: Plan) -> Board<V> {
  claim result.run == old run and identical(result.plan, old plan) and result.parts_taken == 0
  claim every step in 0..result.plan.steps.size { not result.has_result(step) }
  claim never panics

  count = plan.steps.size
  users = users_of(plan)
  slots = List.filled_by(count, _ => Slot<V>.open)
  due = due_set(plan, slots)
  Board { run, plan, users, slots, due, open_count: count, parts_taken: 0 }
}

fn users_of(plan: Plan) -> List<List<Size>> {
  claim are_users(plan, result)

  var users = List.filled(plan.steps.size, List<Size>())
  for number, step in plan.steps {
    invariant are_users_below(plan, users, number)

    inputs = step.inputs()
    spec before = users
    for at, input in inputs {
      invariant users.size == before.size and every other, list in users {
        list == if inputs[..at].has(other) { before[other] + [number] } else { before[other] }
      }

      users[input].push(number)
    }
  }

  users
}

fn due_set<V: Owned>(plan: Plan, slots: [Slot<V>]) -> StepSet {
  proved require slots.size == plan.steps.size
  claim is_due_set(result, plan, slots)
  claim never panics

  StepSet.of(List.filled_by(slots.size, step => is_due(plan, slots, step)))
}

pub fn Board.id(self, step: Size) -> JobId { JobId { run: @run, number: step } }

pub fn Board.progress(self) -> Progress {
  claim result.jobs_done == @slots.count(slot => slot is not :open)
  claim result.job_count == @plan.steps.size
  claim never panics

  Progress { jobs_done: @slots.size - @open_count, job_count: @slots.size }
}

pub fn Board.is_done(self, step: Size) -> Bool { @slots[step] is not :open }

// Whether a step has been released, and has no result yet.
fn is_due<V: Owned>(plan: Plan, slots: [Slot<V>], step: Size) -> Bool {
  proved require step < slots.size and slots.size == plan.steps.size
  claim result == counts_as_due(plan, slots, step)
  claim never panics

  slots[step] is :open and plan.steps[step].inputs().all(input => slots[input] is not :open)
}

// Returns the due steps, in order. With a limit, it leaves out each part of the answer after the
// first `limit` that haven't been taken. With `first`, it stops once it has that many steps.
internal fn Board.due_steps(self, limit: Int? = none, first: Int? = none) -> List<Size> {
  proved require (limit else 1) >= 1 and (first else 1) >= 1
  claim is_rising(result) and result.size <= (first else result.size)
  claim every step: Size {
    result.has(step)
      == (@is_due(step)
        and @is_within(limit, step)
        and not (first == result.size and step > result[result.size - 1]))
  }

  // Until the run is finished, there's something to do, or else a part to take first.
  claim if limit is none or not @has_result(@next_part()) {
    result.is_empty() == (@open_count == 0)
  }

  proof if @slots.find_where(slot => slot is :open) is some(earliest) { prove @is_due(earliest) }
  parts_left = @plan.answer_count - @parts_taken
  end = @next_part() + min(limit else parts_left, parts_left)

  // A `while` would be plainer, but a user's release with `must terminate` couldn't show that it
  // ends.
  var steps = List<Size>(), start: Size = 0
  for count in 0..(first else end) {
    invariant count <= start <= end and steps.size == count and start == (steps.last() else -1) + 1
    invariant is_rising(steps)
      and every other: Size { steps.has(other) == (other < start and @is_due(other)) }

    step = @due.first_from(start) else break
    if step >= end { break }
    steps.push(step)
    start = step + 1
  }

  steps
}

// Returns a result that's held, as each one that a due step needs is.
internal fn Board.input(self, step: Size) -> read V {
  proved require @held(step) is not none
  claim @holds(step, result)

  :held(value) = @slots[step] else panic("a result is held until its users are done")
  value
}

// Returns the step that a result is for, if that step is due.
pub fn Board.due_step_for(self, id: JobId) -> Size fails Refusal {
  claim succeeds == (id.run == @run and @is_due(id.number))
  claim if succeeds { result == id.number }
  claim (fails :duplicate) == (id.run == @run and @has_result(id.number))

  if id.run != @run or not 0 <= id.number < @slots.size { fail :unknown }
  if @is_done(id.number) { fail :duplicate }
  if not is_due(@plan, @slots, id.number) { fail :unknown }
  id.number
}

// Stores a due step's result, and returns the steps that it releases.
internal fn Board.record(edit self, step: Size, take value: V) -> List<Size> {
  proved require @is_due(step)
  claim @follows(old self, step, old value)
  claim is_rising(result)
  claim every next: Size {
    result.has(next) == (@is_due(next) and not (old self).is_due(next))
  }

  claim never panics

  @slots[step] = :held(value)
  @open_count -= 1
  inputs = @plan.steps[step].inputs()
  for at, input in inputs {
    // Spending a result doesn't change which steps are done.
    invariant @slots.size == old @slots.size and every other, slot in @slots {
      (slot is :open) == (other != step and (old @slots)[other] is :open)
    }

    // Each input so far has been spent if this was the last step to need it.
    invariant every other, slot in @slots {
      (slot is :spent)
        == ((old @slots)[other] is :spent
          or (inputs[..at].has(other)
            and every user in @users[other] { user == step or (old @slots)[user] is not :open }))
    }

    prove every user in @users[input] { user < @slots.size }
    if @users[input].all(user => @slots[user] is not :open) { @slots[input] = :spent }
  }

  prove every other in 0..@slots.size { inputs.has(other) == @users[other].has(step) }

  // Only a step that needs this result can have been released by it.
  prove every next: Size {
    if counts_as_due(@plan, @slots, next) {
      (old self).is_due(next) != @plan.steps[next].needs(step)
    }
  }

  prove every next: Size {
    @users[step].has(next) == (next < @slots.size and @plan.steps[next].needs(step))
  }

  released = due_among(@plan, @slots, @users[step])
  @due.replace(step, released)
  released
}

fn due_among<V: Owned>(plan: Plan, slots: [Slot<V>], steps: [Size]) -> List<Size> {
  proved require slots.size == plan.steps.size and is_rising(steps)
  proved require every step in steps { step < slots.size }
  claim is_rising(result)
  claim every step: Size {
    result.has(step) == (steps.has(step) and counts_as_due(plan, slots, step))
  }

  claim never panics

  steps.filter(step => is_due(plan, slots, step))
}

// Removes and returns the next parts of the answer, up to the first one that has no result yet.
pub fn Board.take_ready(edit self) -> List<V> {
  spec before = old self

  claim @follows_taking(before) and result.size == @parts_taken - before.parts_taken
  claim every at, part in result { before.holds(before.next_part() + at, part) }
  claim never panics

  var parts = List<V>()
  for step in @next_part()..@slots.size {
    if not @is_done(step) { break }
    :held(part) = replace(edit @slots[step], :taken) else panic("a part is held until it's taken")
    @parts_taken += 1
    parts.push(part)
  }

  parts
}

// The step that gives the first part of the answer that hasn't been taken.
pub fn Board.next_part(self) -> Size { @plan.first_answer() + @parts_taken }

// Returns the parts of the answer that haven't been taken, in source order.
pub fn Board.finish(take self) -> List<V> fails Unfinished {
  spec board = old self

  claim succeeds == board.is_complete()
  claim if succeeds {
    result.size == board.plan.answer_count - board.parts_taken
      and every at, value in result { board.holds(board.next_part() + at, value) }
  }

  if @open_count > 0 { fail Unfinished { jobs_left: @open_count } }
  @take_ready()
}
