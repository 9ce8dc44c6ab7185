// Keeps track of a plan as its results come in: which steps can run, which results are refused, and
// when a result is no longer needed. It never looks inside a result.

import ./plan { Plan }

// Names one job of one run.
pub data JobId { run: Text, number: Int }

pub type Refusal =
  | unknown    // This run hasn't released such a job.
  | duplicate  // The job's result was already accepted.

Refusal is Shown {
  fn text(self) -> Text {
    match self {
      :unknown => "the result isn't for a job that this run has released"
      :duplicate => "the job's result was already accepted"
    }
  }
}

// The answer was asked for too early. `jobs_left` includes jobs that haven't been released yet.
pub data Unfinished { jobs_left: Size }

Unfinished is Shown {
  fn text(self) -> Text {
    "the run still needs {@jobs_left.with_noun("result", "results")}"
  }
}

// A result is spent, and its memory freed, once each step that needs it has a result of its own.
// Until then it's kept, so that a job that was lost can be made again.
type Slot<V: Owned> = open | held(V) | spent

pub type Board<V: Owned> {
  run: Text,
  pub readonly plan: Plan,
  users: List<List<Size>>,  // For each step, the steps that need its result.
  slots: List<Slot<V>>,
  pub readonly open_count: Size,
}

pub fn Board.new(take run: Text, take plan: Plan) -> Board<V> {
  count = plan.steps.size
  users = users_of(plan)
  Board { run, plan, users, slots: List.filled_by(count, _ => Slot<V>.open), open_count: count }
}

fn users_of(plan: Plan) -> List<List<Size>> {
  var users = List.filled(plan.steps.size, List<Size>())
  for number, step in plan.steps {
    for input in step.inputs() { users[input].push(number) }
  }

  users
}

pub fn Board.id(self, step: Size) -> JobId { JobId { run: @run, number: step } }

fn Board.is_done(self, step: Size) -> Bool { @slots[step] is not :open }

// Whether a step has been released, and has no result yet.
fn Board.is_ready(self, step: Size) -> Bool {
  not @is_done(step) and @plan.steps[step].inputs().all(input => @is_done(input))
}

pub fn Board.ready_steps(self) -> List<Size> {
  var ready = List<Size>()
  for step in 0..@slots.size {
    if @is_ready(step) { ready.push(step) }
  }

  ready
}

// Returns the result of a step that a ready step needs.
pub fn Board.input(self, step: Size) -> read V {
  :held(value) = @slots[step] else panic("a result is held until its users are done")
  value
}

// Returns the step that a result is for, if the board is waiting for that result.
pub fn Board.awaited_step(self, id: JobId) -> Size fails Refusal {
  if id.run != @run or not 0 <= id.number < @slots.size { fail :unknown }
  if @is_done(id.number) { fail :duplicate }
  if not @is_ready(id.number) { fail :unknown }
  id.number
}

// Stores a ready step's result, and returns the steps that it releases.
pub fn Board.record(edit self, step: Size, take value: V) -> List<Size> {
  @slots[step] = :held(value)
  @open_count -= 1
  for input in @plan.steps[step].inputs() {
    if @users[input].all(user => @is_done(user)) { @slots[input] = :spent }
  }

  @users[step].filter(user => @is_ready(user))
}

// Returns the results that make up the answer, in source order.
pub fn Board.finish(take self) -> List<V> fails Unfinished {
  if @open_count > 0 { fail Unfinished { jobs_left: @open_count } }

  var slots = take @slots, answers = List<V>()
  last_slots = slots.split_off(slots.size - @plan.answer_count)
  for slot in take last_slots {
    :held(value) = take slot else panic("no step needs a part of the answer, so it's never spent")
    answers.push(value)
  }

  answers
}
