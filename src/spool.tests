type Step = push | pop | remove(u8)

test "items come out in order, but for those that left early" (steps: List<Step>) {
  var spool = Spool.new<Int>(), model = List<(Position, Int)>()
  for at, step in steps {
    match step {
      :push => model.push((spool.push_back(at), at))
      :pop | :remove(_) if model.is_empty() => expect spool.pop_front() is none
      :pop => expect spool.pop_front() == model.remove(0).1
      :remove(choice) => {
        (position, item) = model.remove(Int(choice) % model.size)
        expect spool.remove(position) == item and not spool.has(position)
      }
    }

    expect spool.first() == model.first()?.1
  }
}
