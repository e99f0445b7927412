// Lemmas about the heap of timeouts.

part of schedule

// Whether a position in a binary heap is `top`, or one of its descendants.
spec fn is_under(at: Int, top: Int) -> Bool {
  claim if result { at >= top }
  claim if top == 0 and at >= 0 { result }
  decreases max(at, 0)

  at == top or (at > 0 and is_under((at - 1) / 2, top))
}

// A subtree is its top and its two children's subtrees, and nothing in it is sooner than its top.
proof fn subtree_is_in_order(heap: [Timeout], top: Int) {
  require is_heap(heap, is_sooner) and top >= 0
  claim every at in 0..heap.size {
    is_under(at, top) == (at == top or is_under(at, 2 * top + 1) or is_under(at, 2 * top + 2))
  }

  claim every at in 0..heap.size {
    if is_under(at, top) { heap[top].at <= heap[at].at }
  }
}
