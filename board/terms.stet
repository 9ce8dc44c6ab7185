// The terms in which claims about a board are written.

part of board

// Tracking a run

pub spec fn Board.has_result(self, step: Int) -> Bool {
  0 <= step < @slots.size and @slots[step] is not :open
}

pub spec fn Board.is_complete(self) -> Bool {
  every step in 0..@slots.size { @has_result(step) }
}

pub spec fn Board.is_due(self, step: Int) -> Bool { counts_as_due(@plan, @slots, step) }

// The step has no result yet, and each step that it needs has one.
spec fn counts_as_due<V: Owned>(plan: Plan, slots: [Slot<V>], step: Int) -> Bool {
  require slots.size == plan.steps.size

  0 <= step < slots.size and slots[step] is :open and every input in 0..slots.size {
    if plan.steps[step].needs(input) { slots[input] is not :open }
  }
}

spec fn is_due_set<V: Owned>(due: StepSet, plan: Plan, slots: [Slot<V>]) -> Bool {
  slots.size == plan.steps.size
    and due.flags().size == slots.size
    and every step in 0..slots.size { due.has(step) == counts_as_due(plan, slots, step) }
}

// The step doesn't give a part of the answer that's beyond the first `limit` untaken ones.
pub spec fn Board.is_within(self, limit: Int?, step: Int) -> Bool {
  if limit is some(parts) { step < @next_part() + parts }
}

// The step's result, if it has one that isn't spent or taken.
pub spec fn Board.held(self, step: Int) -> V? {
  if 0 <= step < @slots.size and @slots[step] is :held(value) { some(value) } else { none }
}

pub spec fn Board.holds(self, step: Int, value: V) -> Bool { identical(@held(step), some(value)) }

// This board is `before` with one more result. Others may have been spent, but none has changed.
pub spec fn Board.follows(self, before: Board<V>, step: Int, value: V) -> Bool {
  @run == before.run
    and identical(@plan, before.plan)
    and @open_count == before.open_count - 1
    and @parts_taken == before.parts_taken
    and @holds(step, value)
    and every other in 0..@slots.size {
      other == step
        or (@has_result(other) == before.has_result(other)
          and (@held(other) is none or identical(@held(other), before.held(other))))
    }
}

// This board is `before` without the parts that were ready. The same steps have results.
pub spec fn Board.follows_taking(self, before: Board<V>) -> Bool {
  @run == before.run
    and identical(@plan, before.plan)
    and @open_count == before.open_count
    and @parts_taken >= before.parts_taken
    and not @has_result(@next_part())
    and every step in 0..@slots.size {
      if before.next_part() <= step < @next_part() {
        before.slots[step] is :held(_) and @slots[step] is :taken
      } else {
        identical(@slots[step], before.slots[step])
      }
    }
}

pub spec fn is_rising(steps: [Size]) -> Bool {
  every later in 0..steps.size {
    every earlier in 0..later { steps[earlier] < steps[later] }
  }
}

spec fn are_users(plan: Plan, users: [List<Size>]) -> Bool {
  are_users_below(plan, users, plan.steps.size)
}

spec fn are_users_below(plan: Plan, users: [List<Size>], limit: Int) -> Bool {
  limit <= plan.steps.size and users.size == plan.steps.size and every step, list in users {
    is_rising(list)
      and (every user in list { user < limit and plan.steps[user].needs(step) })
      and every user in 0..limit {
        if plan.steps[user].needs(step) { list.has(user) }
      }
  }
}

// Saving and restoring

spec fn are_possible(plan: Plan, marks: [Mark]) -> Bool {
  marks.size == plan.steps.size and every step in 0..marks.size { could_leave(plan, marks, step) }
}

// A step is only done after its inputs. Its result is taken in its turn, if it's a part of the
// answer, and is spent just when the steps that need it are all done.
spec fn could_leave(plan: Plan, marks: [Mark], step: Int) -> Bool {
  require 0 <= step < marks.size and marks.size == plan.steps.size

  if marks[step] is :open { return true }
  first_answer = plan.first_answer()
  is_used = any user in 0..marks.size { plan.steps[user].needs(step) }
  is_wanted = any user in 0..marks.size { plan.steps[user].needs(step) and marks[user] is :open }
  is_early = any input in 0..marks.size { plan.steps[step].needs(input) and marks[input] is :open }
  not is_early
    and if marks[step] is :taken {
      step >= first_answer and (step == first_answer or marks[step - 1] is :taken)
    } else {
      (marks[step] is :spent) == (is_used and not is_wanted)
    }
}

pub spec fn Board.is_saved_as(self, marks: [Mark], results: [V]) -> Bool {
  are_saved_as(@slots, marks, results)
}

// Each slot has its mark, and the results are those that are held, in order.
spec fn are_saved_as<V: Owned>(slots: [Slot<V>], marks: [Mark], results: [V]) -> Bool {
  opaque

  slots.size == marks.size
    and results.size == marks.count(mark => mark is :held)
    and (every step, slot in slots { slot.mark() == marks[step] })
    and every step, slot in slots {
      if slot is :held(value) {
        identical(results.get(marks[..step].count(mark => mark is :held)), some(value))
      }
    }
}
