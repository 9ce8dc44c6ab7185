// Why neighboring totals can be combined in place of one pass. Reductions and scans both need this.

part of proved

spec fn joined(left: Total<Int>, right: Total<Int>) -> Total<Int> {
  :of(earlier) = left else return right
  :of(later) = right else return left
  :of(Functions.combine(earlier, later))
}

// This is where associativity is needed.
proof fn passes_join(before: Total<Int>, front: [Int], back: [Int]) {
  require is_associative()
  claim joined(sequential_total(before, front), sequential_total(:empty, back))
    == sequential_total(before, front + back)

  if back.size > 0 { passes_join(before, front, back[..back.size - 1]) }
}
