// Keeps track of a plan as its results come in: which steps can run, which results are refused, and
// when a result is no longer needed. It never looks inside a result.
//
// A function with a `proved require` has to be `internal`, which is why this file sits beside its
// callers. If it were `pub`, each user's release would have to prove the package again.

import ./engine/plan { Plan }
import ./engine/step_set { StepSet, same_steps_alike }

// Tells runs apart. A job's number only says which items it covers once it's known how the source
// was cut, and that depends on its size and on how many pieces the policy asked for.
pub data RunId { name: Text, source_size: Int, pieces_wanted: Int }

// Names one job of one run.
pub data JobId { run: RunId, number: Int }

pub type Refusal =
  | unknown    // This run hasn't released such a job.
  | duplicate  // The job's result was already accepted.

Refusal is Shown {
  fn text(self) -> Text {
    match self {
      :unknown => "the result isn't for a job that this run has released"
      :duplicate => "the job's result was already accepted"
    }
  }
}

// The answer was asked for too early. `jobs_left` includes jobs that haven't been released yet.
pub data Unfinished { jobs_left: Size }

Unfinished is Shown {
  fn text(self) -> Text {
    "the run still needs {@jobs_left.with_noun("result", "results")}"
  }
}

// `job_count` includes jobs that haven't been released yet, so it never changes during a run.
pub data Progress { jobs_done: Size, job_count: Size }

// A result is spent, and its memory freed, once each step that needs it has a result of its own.
// Until then it's kept, so that a job that was lost can be made again. A result that's part of the
// answer is kept until it's taken.
type Slot<V: Owned> = open | held(V) | spent | taken

// What has become of a job's result, as a checkpoint records it.
pub type Mark =
  | open   // The job has no result yet.
  | held   // A job or the rest of the answer needs the result.
  | spent  // Each job that needed the result is done.
  | taken  // The result was a part of the answer, and has been taken.

fn Slot.mark(self) -> Mark {
  match self {
    :open => :open
    :held(_) => :held
    :spent => :spent
    :taken => :taken
  }
}

pub type Board<V: Owned> {
  pub readonly run: RunId,
  pub readonly plan: Plan,
  users: List<List<Size>>,  // For each step, the steps that need its result.
  slots: List<Slot<V>>,
  ready: StepSet,  // The steps that can run, so that a request needn't look at the others.
  pub readonly open_count: Size,
  pub readonly parts_taken: Size,
}
  claim @slots.size == @plan.steps.size and are_users(@plan, @users)
  claim @open_count == @slots.count(slot => slot is :open)
  // A result is never dropped while a job or the answer needs it.
  claim every step, slot in @slots {
    if slot is :spent {
      step < @slots.size - @plan.answer_count
        and every user in @users[step] { @slots[user] is not :open }
    }
  }
  // It's dropped as soon as the last step that needs it is done.
  claim every step, slot in @slots {
    (slot is :spent)
      == (not @users[step].is_empty() and every user in @users[step] { @slots[user] is not :open })
  }
  // No step is done before its inputs.
  claim every step, slot in @slots {
    if slot is :open {
      every user in @users[step] { @slots[user] is :open }
    }
  }
  // The answer's parts are taken in order, and no other result is ever taken.
  claim @parts_taken <= @plan.answer_count and every step, slot in @slots {
    (slot is :taken) == (@plan.first_answer() <= step < @plan.first_answer() + @parts_taken)
  }
  claim are_ready(@ready, @plan, @slots)

pub fn Board.new(take run: RunId, take plan: Plan) -> Board<V> {
  claim result.run == old run and identical(result.plan, old plan) and result.parts_taken == 0
  claim every step in 0..result.plan.steps.size { not result.has_result(step) }
  claim never panics

  count = plan.steps.size
  users = users_of(plan)
  slots = List.filled_by(count, _ => Slot<V>.open)
  ready = ready_set(plan, slots)
  Board { run, plan, users, slots, ready, open_count: count, parts_taken: 0 }
}

// Makes a board again from its `marks` and `held_results`. Returns none if no board with this plan
// could have given them.
pub fn Board.restore(
  take run: RunId,
  take plan: Plan,
  marks: [Mark],
  take results: List<V>,
) -> Board<V>? {
  claim if result is some(board) { board.run == old run and identical(board.plan, old plan) }
  claim if result is some(board) { board.is_saved_as(marks, old results) }
  claim (result is not none)
    == (are_possible(old plan, marks) and old results.size == marks.count(mark => mark is :held))
  claim never panics

  if marks.size != plan.steps.size or results.size != marks.count(mark => mark is :held) {
    return none
  }

  users = users_of(plan)
  for step in 0..marks.size {
    if not is_possible(plan, users, marks, step) { return none }
  }

  parts_taken = count_taken(marks, plan.first_answer())
  slots = filled_slots(marks, results)
  prove slots.size == marks.size and every step, slot in slots {
    (slot is :open) == (marks[step] is :open) and (slot is :spent) == (marks[step] is :spent)
  }

  ready = ready_set(plan, slots)
  open_count = slots.count(slot => slot is :open)
  Board { run, plan, users, slots, ready, open_count, parts_taken }
}

fn ready_set<V: Owned>(plan: Plan, slots: [Slot<V>]) -> StepSet {
  proved require slots.size == plan.steps.size
  claim are_ready(result, plan, slots)
  claim never panics

  StepSet.of(List.filled_by(slots.size, step => is_ready(plan, slots, step)))
}

// Counts the parts of the answer that have been taken, which begin at step `first`.
fn count_taken(marks: [Mark], first: Size) -> Size {
  proved require first <= marks.size and every step, mark in marks {
    if mark is :taken {
      step == first or (step > first and marks[step - 1] is :taken)
    }
  }

  claim first + result <= marks.size
  claim every step, mark in marks { (mark is :taken) == (first <= step < first + result) }

  var count = 0
  for step in first..marks.size {
    if marks[step] is :taken { count += 1 }
  }

  count
}

// Whether a run could have left a step with its mark, beside the marks that the others have.
fn is_possible(plan: Plan, users: [List<Size>], marks: [Mark], step: Size) -> Bool {
  proved require are_users(plan, users) and step < marks.size and marks.size == plan.steps.size
  claim result == could_leave(plan, marks, step)

  first = plan.first_answer()
  was_released = plan.steps[step].inputs().all(input => marks[input] is not :open)

  // A result that no step uses is a part of the answer.
  is_needed = users[step].is_empty() or users[step].any(user => marks[user] is :open)
  match marks[step] {
    :open => true
    :held => was_released and is_needed
    :spent => was_released and not is_needed
    :taken => was_released and (step == first or (step > first and marks[step - 1] is :taken))
  }
}

// Gives the next of the results to each mark that's `held`.
fn filled_slots<V: Owned>(marks: [Mark], take results: List<V>) -> List<Slot<V>> {
  proved require results.size == marks.count(mark => mark is :held)
  claim are_saved_as(result, marks, old results)

  var slots = List<Slot<V>>()
  results.reverse()
  for step, mark in marks {
    // The results that are left belong to the marks that are left.
    invariant results.size == marks[step..].count(later => later is :held)
    invariant every at, value in results {
      identical(value, (old results)[old results.size - 1 - at])
    }

    invariant are_saved_as(slots, marks[..step], (old results)[..old results.size - results.size])

    slots.push(match mark {
      :open => :open
      :held => :held(results.pop() else panic("each mark that's held has a result"))
      :spent => :spent
      :taken => :taken
    })
  }

  slots
}

fn users_of(plan: Plan) -> List<List<Size>> {
  claim are_users(plan, result)

  var users = List.filled(plan.steps.size, List<Size>())
  for number, step in plan.steps {
    invariant are_users_below(plan, users, number)

    inputs = step.inputs()
    spec before = users
    for at, input in inputs {
      invariant users.size == before.size and every other, list in users {
        list == if inputs[..at].has(other) { before[other] + [number] } else { before[other] }
      }

      users[input].push(number)
    }
  }

  users
}

pub fn Board.id(self, step: Size) -> JobId { JobId { run: @run, number: step } }

pub fn Board.progress(self) -> Progress {
  claim result.jobs_done == @slots.count(slot => slot is not :open)
  claim result.job_count == @plan.steps.size
  claim never panics

  Progress { jobs_done: @slots.size - @open_count, job_count: @slots.size }
}

pub fn Board.mark(self, step: Size) -> Mark { @slots[step].mark() }

pub fn Board.marks(self) -> List<Mark> {
  claim result.size == @slots.size and every step, slot in @slots { result[step] == slot.mark() }
  claim are_possible(@plan, result)

  @slots.map(slot => slot.mark())
}

// Returns the result of each step whose mark is `held`, in order.
pub fn Board.held_results<V: Owned + Copy>(self) -> List<V> {
  claim @is_saved_as(@marks(), result)

  var results = List<V>()
  for step, slot in @slots {
    invariant are_saved_as(@slots[..step], @marks()[..step], results)

    if slot is :held(value) { results.push(value) }
  }

  results
}

pub fn Board.is_done(self, step: Size) -> Bool { @slots[step] is not :open }

// Whether a step has been released, and has no result yet.
fn is_ready<V: Owned>(plan: Plan, slots: [Slot<V>], step: Size) -> Bool {
  proved require step < slots.size and slots.size == plan.steps.size
  claim result == is_awaited(plan, slots, step)
  claim never panics

  slots[step] is :open and plan.steps[step].inputs().all(input => slots[input] is not :open)
}

// With a limit, this leaves out each part of the answer after the first `limit` that haven't been
// taken. With `first`, it stops once it has that many steps.
internal fn Board.ready_steps(self, limit: Int? = none, first: Int? = none) -> List<Size> {
  proved require (limit else 1) >= 1 and (first else 1) >= 1
  claim is_rising(result) and result.size <= (first else result.size)
  claim every step: Size {
    result.has(step)
      == (@awaits(step)
        and @is_within(limit, step)
        and not (first == result.size and step > result[result.size - 1]))
  }

  // Until the run is finished, there's something to do, or else a part to take first.
  claim if limit is none or not @has_result(@next_part()) {
    result.is_empty() == (@open_count == 0)
  }

  proof if @slots.find_where(slot => slot is :open) is some(earliest) { prove @awaits(earliest) }
  parts_left = @plan.answer_count - @parts_taken
  end = @next_part() + min(limit else parts_left, parts_left)

  var steps = List<Size>(), start: Size = 0
  for count in 0..(first else end) {
    invariant count <= start <= end and steps.size == count and start == (steps.last() else -1) + 1
    invariant is_rising(steps)
      and every other: Size { steps.has(other) == (other < start and @awaits(other)) }

    step = @ready.first_from(start) else break
    if step >= end { break }
    steps.push(step)
    start = step + 1
  }

  steps
}

// Returns a result that's held, as each one that a ready step needs is.
internal fn Board.input(self, step: Size) -> read V {
  proved require @held(step) is not none
  claim @holds(step, result)

  :held(value) = @slots[step] else panic("a result is held until its users are done")
  value
}

// Returns the step that a result is for, if the board is waiting for that result.
pub fn Board.awaited_step(self, id: JobId) -> Size fails Refusal {
  claim succeeds == (id.run == @run and @awaits(id.number))
  claim if succeeds { result == id.number }
  claim (fails :duplicate) == (id.run == @run and @has_result(id.number))

  if id.run != @run or not 0 <= id.number < @slots.size { fail :unknown }
  if @is_done(id.number) { fail :duplicate }
  if not is_ready(@plan, @slots, id.number) { fail :unknown }
  id.number
}

// Stores a ready step's result, and returns the steps that it releases.
internal fn Board.record(edit self, step: Size, take value: V) -> List<Size> {
  proved require @awaits(step)
  claim @follows(old self, step, old value)
  claim is_rising(result)
  claim every next: Size {
    result.has(next) == (@awaits(next) and not (old self).awaits(next))
  }

  claim never panics

  @slots[step] = :held(value)
  @open_count -= 1
  inputs = @plan.steps[step].inputs()
  for at, input in inputs {
    // Spending a result doesn't change which steps are done.
    invariant @slots.size == old @slots.size and every other, slot in @slots {
      (slot is :open) == (other != step and (old @slots)[other] is :open)
    }

    // Each input so far has been spent if this was the last step to need it.
    invariant every other, slot in @slots {
      (slot is :spent)
        == ((old @slots)[other] is :spent
          or (inputs[..at].has(other)
            and every user in @users[other] { user == step or (old @slots)[user] is not :open }))
    }

    prove every user in @users[input] { user < @slots.size }
    if @users[input].all(user => @slots[user] is not :open) { @slots[input] = :spent }
  }

  prove every other in 0..@slots.size { inputs.has(other) == @users[other].has(step) }

  // Only a step that needs this result can have been released by it.
  prove every next: Size {
    if is_awaited(@plan, @slots, next) { (old self).awaits(next) != @plan.steps[next].needs(step) }
  }

  prove every next: Size {
    @users[step].has(next) == (next < @slots.size and @plan.steps[next].needs(step))
  }

  released = ready_among(@plan, @slots, @users[step])
  @ready.replace(step, released)
  released
}

fn ready_among<V: Owned>(plan: Plan, slots: [Slot<V>], steps: [Size]) -> List<Size> {
  proved require slots.size == plan.steps.size and is_rising(steps)
  proved require every step in steps { step < slots.size }
  claim is_rising(result)
  claim every step: Size {
    result.has(step) == (steps.has(step) and is_awaited(plan, slots, step))
  }

  claim never panics

  steps.filter(step => is_ready(plan, slots, step))
}

// Removes and returns the next parts of the answer, up to the first one that has no result yet.
pub fn Board.take_ready(edit self) -> List<V> {
  spec before = old self

  claim @follows_taking(before) and result.size == @parts_taken - before.parts_taken
  claim every at, part in result { before.holds(before.next_part() + at, part) }
  claim never panics

  var parts = List<V>()
  for step in @next_part()..@slots.size {
    if not @is_done(step) { break }
    :held(part) = replace(edit @slots[step], :taken) else panic("a part is held until it's taken")
    @parts_taken += 1
    parts.push(part)
  }

  parts
}

// The step that gives the first part of the answer that hasn't been taken.
pub fn Board.next_part(self) -> Size { @plan.first_answer() + @parts_taken }

// Returns the parts of the answer that haven't been taken, in source order.
pub fn Board.finish(take self) -> List<V> fails Unfinished {
  spec board = old self

  claim succeeds == board.is_complete()
  claim if succeeds {
    result.size == board.plan.answer_count - board.parts_taken
      and every at, value in result { board.holds(board.next_part() + at, value) }
  }

  if @open_count > 0 { fail Unfinished { jobs_left: @open_count } }
  @take_ready()
}

// The claims above are written in these terms.

pub spec fn Board.has_result(self, step: Int) -> Bool {
  0 <= step < @slots.size and @slots[step] is not :open
}

pub spec fn Board.is_complete(self) -> Bool {
  every step in 0..@slots.size { @has_result(step) }
}

pub spec fn Board.awaits(self, step: Int) -> Bool { is_awaited(@plan, @slots, step) }

// The step has no result yet, and each step that it needs has one.
spec fn is_awaited<V: Owned>(plan: Plan, slots: [Slot<V>], step: Int) -> Bool {
  require slots.size == plan.steps.size

  0 <= step < slots.size and slots[step] is :open and every input in 0..slots.size {
    if plan.steps[step].needs(input) { slots[input] is not :open }
  }
}

spec fn are_ready<V: Owned>(ready: StepSet, plan: Plan, slots: [Slot<V>]) -> Bool {
  slots.size == plan.steps.size
    and ready.flags().size == slots.size
    and every step in 0..slots.size { ready.has(step) == is_awaited(plan, slots, step) }
}

// The step doesn't give a part of the answer that's beyond the first `limit` untaken ones.
pub spec fn Board.is_within(self, limit: Int?, step: Int) -> Bool {
  if limit is some(parts) { step < @next_part() + parts }
}

// The step's result, if it has one that isn't spent or taken.
pub spec fn Board.held(self, step: Int) -> V? {
  if 0 <= step < @slots.size and @slots[step] is :held(value) { some(value) } else { none }
}

pub spec fn Board.holds(self, step: Int, value: V) -> Bool { identical(@held(step), some(value)) }

// This board is `before` with one more result. Others may have been spent, but none has changed.
pub spec fn Board.follows(self, before: Board<V>, step: Int, value: V) -> Bool {
  @run == before.run
    and identical(@plan, before.plan)
    and @open_count == before.open_count - 1
    and @parts_taken == before.parts_taken
    and @holds(step, value)
    and every other in 0..@slots.size {
      other == step
        or (@has_result(other) == before.has_result(other)
          and (@held(other) is none or identical(@held(other), before.held(other))))
    }
}

// This board is `before` without the parts that were ready. The same steps have results.
pub spec fn Board.follows_taking(self, before: Board<V>) -> Bool {
  @run == before.run
    and identical(@plan, before.plan)
    and @open_count == before.open_count
    and @parts_taken >= before.parts_taken
    and not @has_result(@next_part())
    and every step in 0..@slots.size {
      if before.next_part() <= step < @next_part() {
        before.slots[step] is :held(_) and @slots[step] is :taken
      } else {
        identical(@slots[step], before.slots[step])
      }
    }
}

spec fn are_possible(plan: Plan, marks: [Mark]) -> Bool {
  marks.size == plan.steps.size and every step in 0..marks.size { could_leave(plan, marks, step) }
}

// A step is only done after its inputs. Its result is taken in its turn, if it's a part of the
// answer, and is spent just when the steps that need it are all done.
spec fn could_leave(plan: Plan, marks: [Mark], step: Int) -> Bool {
  require 0 <= step < marks.size and marks.size == plan.steps.size

  if marks[step] is :open { return true }
  first = plan.first_answer()
  is_used = any user in 0..marks.size { plan.steps[user].needs(step) }
  is_wanted = any user in 0..marks.size { plan.steps[user].needs(step) and marks[user] is :open }
  is_early = any input in 0..marks.size { plan.steps[step].needs(input) and marks[input] is :open }
  not is_early
    and if marks[step] is :taken {
      step >= first and (step == first or marks[step - 1] is :taken)
    } else {
      (marks[step] is :spent) == (is_used and not is_wanted)
    }
}

pub spec fn Board.is_saved_as(self, marks: [Mark], results: [V]) -> Bool {
  are_saved_as(@slots, marks, results)
}

// Each slot has its mark, and the results are those that are held, in order.
spec fn are_saved_as<V: Owned>(slots: [Slot<V>], marks: [Mark], results: [V]) -> Bool {
  opaque

  slots.size == marks.size
    and results.size == marks.count(mark => mark is :held)
    and (every step, slot in slots { slot.mark() == marks[step] })
    and every step, slot in slots {
      if slot is :held(value) {
        identical(results.get(marks[..step].count(mark => mark is :held)), some(value))
      }
    }
}

// Marks and results leave nothing out, so two boards of one run that are saved alike are identical.
pub proof fn saved_alike<V: Owned>(a: Board<V>, b: Board<V>, marks: [Mark], results: [V]) {
  require a.run == b.run and identical(a.plan, b.plan)
  require a.is_saved_as(marks, results) and b.is_saved_as(marks, results)
  claim identical(a, b)

  prove every step in 0..a.users.size { a.users[step] == b.users[step] } by {
    rising_alike(a.users[step], b.users[step])
  }

  prove if a.parts_taken < b.parts_taken { b.slots[a.next_part()] is :taken }
  prove if b.parts_taken < a.parts_taken { a.slots[b.next_part()] is :taken }

  same_steps_alike(a.ready, b.ready)
}

proof fn rising_alike(a: [Size], b: [Size]) {
  require is_rising(a) and is_rising(b) and every step: Size { a.has(step) == b.has(step) }
  claim a == b

  if a.size > 0 and b.size > 0 { rising_alike(a[..a.size - 1], b[..b.size - 1]) }
}

pub spec fn is_rising(steps: [Size]) -> Bool {
  every later in 0..steps.size {
    every earlier in 0..later { steps[earlier] < steps[later] }
  }
}

spec fn are_users(plan: Plan, users: [List<Size>]) -> Bool {
  are_users_below(plan, users, plan.steps.size)
}

spec fn are_users_below(plan: Plan, users: [List<Size>], limit: Int) -> Bool {
  limit <= plan.steps.size and users.size == plan.steps.size and every step, list in users {
    is_rising(list)
      and (every user in list { user < limit and plan.steps[user].needs(step) })
      and every user in 0..limit {
        if plan.steps[user].needs(step) { list.has(user) }
      }
  }
}
