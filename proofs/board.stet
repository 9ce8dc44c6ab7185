// Why a board that's restored is identical to the one that was saved.

part of board

// Marks and results leave nothing out, so two boards of one run that are saved alike are identical.
pub proof fn saved_alike<V: Owned>(a: Board<V>, b: Board<V>, marks: [Mark], results: [V]) {
  require a.run == b.run and identical(a.plan, b.plan)
  require a.is_saved_as(marks, results) and b.is_saved_as(marks, results)
  claim identical(a, b)

  prove every step in 0..a.users.size { a.users[step] == b.users[step] } by {
    rising_alike(a.users[step], b.users[step])
  }

  prove if a.parts_taken < b.parts_taken { b.slots[a.next_part()] is :taken }
  prove if b.parts_taken < a.parts_taken { a.slots[b.next_part()] is :taken }

  same_steps_alike(a.due, b.due)
}

proof fn rising_alike(a: [Size], b: [Size]) {
  require is_rising(a) and is_rising(b) and every step: Size { a.has(step) == b.has(step) }
  claim a == b

  if a.size > 0 and b.size > 0 { rising_alike(a[..a.size - 1], b[..b.size - 1]) }
}
