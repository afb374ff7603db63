// A set that gives out its smallest item first, and that any item can leave early.
import shared_state { PriorityQueue, Table, Visitor }

// A PriorityQueue can only remove its first item. So an item that leaves stays in `order` until it
// reaches the front, or until most of `order` is such items.
pub type Lineup<T: Key + Ordered + Copy + Owned> {
  members: Table<T, ()> = Table(),
  order: PriorityQueue<T> = PriorityQueue(),
}

pub fn Lineup.new<T: Key + Ordered + Copy + Owned>() -> Lineup<T> { Lineup {} }

pub fn Lineup.visit_tables(edit self, edit visitor: Visitor) {
  @members.visit(edit visitor)
  @order.visit(edit visitor)
}

pub fn Lineup.size(self) -> Size { @members.size() }

pub fn Lineup.first(self) -> T? { copy try @order.first() }

pub fn Lineup.add(edit self, item: T) {
  @members.put(item, ())
  @order.push(item)
}

pub fn Lineup.remove(edit self, item: T) {
  @members.remove(item)
  if @order.size() > 2 * @members.size() {
    @order = PriorityQueue()
    for member in @members.keys() { @order.push(member) }
  }

  while @order.first() is some(first) and not @members.has(first) { _ = @order.pop() }
}
