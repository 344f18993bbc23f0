// Your boards. This is only a list of their ids, so nothing else depends on a board's being in it.
import json { Json }
import ./lists
import ./made { MadeId }

// The newest is first.
pub type BoardList { pub readonly ids: List<MadeId> = [] }

pub BoardList is Json

pub fn BoardList.new() -> BoardList { BoardList {} }

// If there are no longer enough boards to reach `place`, it goes last.
pub fn BoardList.add(edit self, id: MadeId, place: Size) {
  spec before = old @ids
  spec at = min(place, before.size)
  claim @ids == if before.has(id) { before } else { before[..at] + [id] + before[at..] }

  if not @ids.has(id) { @ids.insert(min(place, @ids.size), id) }
}

pub fn BoardList.remove(edit self, id: MadeId) {
  claim @ids == (old @ids).filter(other => other != id)

  @ids.retain(other => other != id)
}

// `mine` and `theirs` were both made from `base`. This is theirs, with the changes in mine.
pub fn merge(base: BoardList, mine: BoardList, theirs: BoardList) -> BoardList {
  claim result.ids == lists.merge(base.ids, mine.ids, theirs.ids)

  BoardList { ids: lists.merge(base.ids, mine.ids, theirs.ids) }
}
