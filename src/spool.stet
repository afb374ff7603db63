// A first-in, first-out queue in which each item keeps the position that it was given, and may
// leave early.
import shared_state { Table, Visitor }

pub type Position = distinct Int

pub type Spool<T: Copy + Owned> { items: Table<Int, T> = Table(), start: Int = 0, end: Int = 0 }

pub fn Spool.new<T: Copy + Owned>() -> Spool<T> { Spool {} }

pub fn Spool.visit_tables(edit self, edit visitor: Visitor) { @items.visit(edit visitor) }

pub fn Spool.is_empty(self) -> Bool { @items.is_empty() }

pub fn Spool.first(self) -> read T? { @items.get(@start) }

pub fn Spool.has(self, position: Position) -> Bool { @items.has(Int(position)) }

pub fn Spool.at_to_edit(edit self, position: Position) -> edit T {
  @items.at_to_edit(Int(position))
}

pub fn Spool.push_back(edit self, take item: T) -> Position {
  @items.put(@end, item)
  @end += 1
  Position(@end - 1)
}

pub fn Spool.pop_front(edit self) -> T? { @remove(Position(@start)) }

pub fn Spool.remove(edit self, position: Position) -> T? {
  item = copy try @items.get(Int(position))
  @items.remove(Int(position))
  while @start < @end and not @items.has(@start) { @start += 1 }
  item
}
