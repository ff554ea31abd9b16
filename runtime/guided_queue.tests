type Step = add(u32) | remove_first

test "a GuidedQueue agrees with a plain list of priorities" (steps: List<Step>) {
  var queue = GuidedQueue.new(u32(steps.size)), model = Map<u32, Int>()
  scale = each(1, 1 << 20)

  // The removals at the end empty the queue.
  for i, step in steps + List.filled(steps.size + 1, Step.remove_first) {
    match step {
      :add(rise) => {
        priority = Int(queue.floor) + scale * Int(rise)
        queue.push(priority, u32(i))
        model[u32(i)] = priority
      }
      :remove_first => if queue.first() is some(pose) {
        expect model.values().min() == Int(queue.floor)
        expect model.swap_remove(pose) == Int(queue.floor)
        queue.remove_first()
      } else {
        expect model.is_empty()
      }
    }

    expect queue.size() == model.size
  }
}
