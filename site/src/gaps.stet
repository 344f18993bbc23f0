// Where removed designs or boards belong. A tab remembers the list with a gap for each removal that
// it can still undo. Other things may come and go round a gap, and it keeps its place among them.
import ./lists

pub data Gap { number: Int }

type Entry<T> = item(T) | gap(Gap)

pub type Gaps<T: Equal + Copy + Owned> { order: List<Entry<T>> = [], made: Int = 0 }

pub fn Gaps.new() -> Gaps<T> { Gaps {} }

// Takes up what has happened to the list. An item that's removed and then added again is new, so
// this has to be called before adding, too.
pub fn Gaps.follow(edit self, list: [T]) {
  last_seen = @order.filter(entry => entry is :item(_))
  @order = lists.merge(last_seen, @order, list.map(item => Entry.item(item)))
}

// Leaves a gap for an item that's about to be removed. This is none if it isn't in the list.
pub fn Gaps.open(edit self, list: [T], item: T) -> Gap? {
  claim (result is none) == not list.has(item)

  @follow(list)
  at = try @order.find(:item(item))
  gap = Gap { number: @made }
  @made += 1
  @order[at] = :gap(gap)
  gap
}

// Gives the place in the list for an item that's about to be put back.
pub fn Gaps.fill(edit self, list: [T], gap: Gap, item: T) -> Size {
  @follow(list)
  at = @order.find(:gap(gap)) else panic("a gap stays until it's filled or forgotten")
  if not list.has(item) { @order[at] = :item(item) }
  @order[..at].count(entry => entry is :item(_))
}

pub fn Gaps.forget(edit self, gap: Gap) { @order.retain(entry => entry != :gap(gap)) }
