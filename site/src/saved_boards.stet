// Your boards, as this tab lists and changes them.
import ./gaps { Gap, Gaps }
import ./made { MadeId }
import ./saved

pub live ids = saved.shown_boards.ids
var board_gaps = Gaps<MadeId>()

// The boards that this tab lists, but couldn't store.
pub live unstored_ids: List<MadeId> = if saved.are_boards_waiting {
  @ids.filter(id => saved.are_boards_unreadable or not saved.stored_boards.ids.has(id))
} else {
  []
}

pub fn add(id: MadeId) {
  saved.catch_up()
  if saved.are_boards_unreadable { add_over_unreadable_list(id) } else { add_as_newest(id) }
}

fn add_as_newest(id: MadeId) {
  @board_gaps.follow(@ids)
  saved.change_boards(it => it.add(id, 0))
}

// A tab that was open when the list was damaged still shows its boards, and a slot writes only a
// value that has changed. Adding one of those boards would store nothing, so it's taken out first.
fn add_over_unreadable_list(id: MadeId) {
  saved.change_boards(it => it.remove(id))
  add_as_newest(id)
}

// Gives the gap that it leaves, or none if another tab has removed it already.
pub fn remove(id: MadeId) -> Gap? {
  saved.catch_up()
  gap = try @board_gaps.open(@ids, id)
  saved.change_boards(it => it.remove(id))
  gap
}

pub fn put_back(id: MadeId, gap: Gap) {
  saved.change_boards(it => it.add(id, @board_gaps.fill(it.ids, gap, id)))
}

pub fn forget(gap: Gap) { @board_gaps.forget(gap) }
