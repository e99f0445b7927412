// Why `is_overdue` misses no timeout that's due.

part of schedule

// Whether the queue is in rising order, and has all the children beyond `index` of the timeouts
// before it that are due.
spec fn is_frontier(queue: [Int], heap: [Timeout], index: Int, now: Duration) -> Bool {
  is_rising = every later in 0..queue.size {
    index < queue[later] <= 2 * index and every sooner in 0..later { queue[sooner] < queue[later] }
  }

  is_rising and every child in 1..heap.size {
    if index < child <= 2 * index and heap[(child - 1) / 2].at <= now { queue.has(child) }
  }
}

proof fn none_is_due_between(heap: [Timeout], index: Int, next: Int, now: Duration) {
  require is_heap(heap, is_sooner) and index >= 0
  require every child in 1..heap.size {
    if index < child < next and child <= 2 * index + 2 { heap[(child - 1) / 2].at > now }
  }

  claim every i in 0..heap.size {
    if index < i < next { heap[i].at > now }
  }

  decreases max(next - index, 0)

  if next > index { none_is_due_between(heap, index, next - 1, now) }
}
