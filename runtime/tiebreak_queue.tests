type FewPoses = u32 where it < 24
type Step = offer(FewPoses, u8) | pop

test "a TiebreakQueue agrees with a plain map of costs" (steps: List<Step>) {
  var queue = TiebreakQueue.new(24), model = Map<u32, Int>()

  // The pops at the end empty the queue, however many offers there were.
  for step in steps + List.filled(24, Step.pop) {
    match step {
      :offer(pose, cost) => {
        known = model.get(pose)
        if known is some(lowest) and lowest <= cost { continue }
        if known is none {
          queue.push(Entry { cost, item: pose })
        } else {
          queue.lower(Entry { cost, item: pose })
        }

        model[pose] = cost
      }
      :pop => if model.values().min() is some(lowest) {
        first = queue.first_few(1)[0]
        entry = queue.pop()
        expect entry.item == first
        expect entry.cost == lowest and model.swap_remove(entry.item) == lowest
      }
    }

    expect queue.size == model.size
  }
}
