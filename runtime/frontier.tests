type Step = add(u32) | remove_first

test "a Frontier agrees with a plain list of priorities" (steps: List<Step>) {
  var frontier = Frontier.new(u32(steps.size)), model = Map<u32, Int>()
  scale = each(1, 1 << 20)

  // The removals at the end empty the frontier.
  for i, step in steps + List.filled(steps.size + 1, Step.remove_first) {
    match step {
      :add(rise) => {
        priority = Int(frontier.floor) + scale * Int(rise)
        frontier.push(priority, u32(i))
        model[u32(i)] = priority
      }
      :remove_first => if frontier.first() is some(pose) {
        expect model.values().min() == Int(frontier.floor)
        expect model.swap_remove(pose) == Int(frontier.floor)
        frontier.remove_first()
      } else {
        expect model.is_empty()
      }
    }

    expect frontier.size() == model.size
  }
}
