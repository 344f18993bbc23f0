// Your boards, as this tab lists and changes them.
import ./gaps { Gap, Gaps }
import ./made { MadeId }
import ./saved

pub live ids = saved.shown_boards.ids
var board_gaps = Gaps<MadeId>()

// The boards that this tab lists, but couldn't store.
pub live unstored_ids: List<MadeId> = if saved.are_boards_waiting {
  @ids.filter(id => saved.are_boards_unreadable or not saved.stored_boards.ids.has(id))
} else {
  []
}

pub fn add(id: MadeId) {
  // A tab that was open may still list the board, and the slot only saves a list that has changed.
  saved.catch_up()
  if saved.are_boards_unreadable { saved.change_boards(it => it.remove(id)) }

  @board_gaps.follow(@ids)
  saved.change_boards(it => it.add(id, 0))
}

// Gives the gap that it leaves, or none if another tab has removed it already.
pub fn remove(id: MadeId) -> Gap? {
  saved.catch_up()
  gap = try @board_gaps.open(@ids, id)
  saved.change_boards(it => it.remove(id))
  gap
}

pub fn put_back(id: MadeId, gap: Gap) {
  saved.change_boards(it => it.add(id, @board_gaps.fill(it.ids, gap, id)))
}

pub fn forget(gap: Gap) { @board_gaps.forget(gap) }
