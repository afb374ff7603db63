type Item = Int where 0 <= it <= 7
type Step = add(Item) | remove(Item)

test "the first item is the smallest that hasn't left" (steps: List<Step>) {
  var lineup = Lineup.new<Int>(), model = Set<Int>()
  for step in steps {
    match step {
      :add(item) => {
        lineup.add(item)
        model.add(item)
      }
      :remove(item) => {
        lineup.remove(item)
        model.swap_remove(item)
      }
    }

    expect lineup.first() == model.keys().min()
  }
}

test "items that leave don't pile up behind one that stays" {
  var lineup = Lineup.new<Int>()
  lineup.add(0)
  for item in 1..1000 {
    lineup.add(item)
    lineup.remove(item)
  }

  expect lineup.order.size() <= 2
}
