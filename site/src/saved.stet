// What the browser keeps between visits.
import json
import storage
import ./board_list { BoardList }
import ./catalog
import ./drafts { Drafts }
import ./flight { Throw }
import ./gallery { Design, Gallery }
import ./made { MadeId }
import ./pictures { Pictures }
import ./puzzle { Puzzle }

const boards_key = "boards"
const pictures_key = "pictures"

live kept = storage.slot("gallery", Gallery())
live unfinished = storage.slot("drafts", Drafts())
live listed = storage.slot(boards_key, BoardList())

// These only save time, so the player isn't told if they can't be stored.
live replayed = storage.slot(pictures_key, Pictures(), shows_notice: false)

pub live designs = @kept.value.designs
pub live board_ids = @listed.value.ids
pub live is_gallery_unreadable = @kept.is_unreadable
pub live are_drafts_unreadable = @unfinished.is_unreadable
pub live are_boards_unreadable = @listed.is_unreadable
pub live known_pictures = @replayed.value

pub fn stars(puzzle: Puzzle) -> Int { @kept.value.stars(puzzle) }

// Returns whether the browser stored it. If not, it may only last until the page is closed.
pub fn keep(puzzle: Puzzle, design: Design) -> Bool {
  proved require design.puzzle_id == puzzle.id

  change_pictures(it => pictures.add(edit it, puzzle))
  @kept.change(it => it.keep(puzzle, design))
  make_room()

  // If this tab already had the design, nothing was written over a gallery that can't be read.
  not @kept.has_failed and not @kept.is_unreadable
}

pub fn remove(design: Design) {
  @kept.change(it => it.remove(design))
  left = @designs
  change_pictures(it => pictures.prune(edit it, left))
}

pub fn put_back(design: Design, place: Size, puzzle: Puzzle) {
  change_pictures(it => pictures.add(edit it, puzzle))
  @kept.change(it => it.add(design, place: place))
  make_room()
}

pub fn add_board(id: MadeId, place: Size = 0) {
  // A tab that was open may still list the board, and the slot only saves a list that has changed.
  @listed.read_again()
  if @listed.is_unreadable { remove_board(id) }

  @listed.change(it => it.add(id, place))
  make_room()
}

pub fn remove_board(id: MadeId) { @listed.change(it => it.remove(id)) }

// The boards that this tab lists, but the browser wouldn't store.
pub var unstored_ids = List<MadeId>()

task find_unstored {
  restart on @board_ids, @listed.has_failed

  @unstored_ids = if @listed.has_failed { @board_ids } else { [] }
  if @unstored_ids.is_empty() { return }
  text = Storage.get(:local, boards_key) else return
  stored = json.try_decode<BoardList>(text) else return
  @unstored_ids.retain(id => not stored.ids.has(id))
}

// A challenge is found only once its picture is known, which `fill_pictures` sees to.
pub fn find_puzzle(id: Str) -> Puzzle? { pictures.find_puzzle(@known_pictures, id) }

pub fn fill_pictures() {
  shown = @designs
  change_pictures(it => pictures.fill(edit it, shown))
}

// If two tabs save at once, the picture that's lost is made again when it's needed.
fn change_pictures(change: fn(edit Pictures)) {
  @replayed.read_again()
  var changed = copy @known_pictures
  change(edit changed)
  if changed != @known_pictures or @replayed.has_failed { @replayed.set(changed) }
}

// Pictures can be made again, so a save that failed gets another try with their room.
fn make_room() {
  if not @kept.has_failed and not @unfinished.has_failed and not @listed.has_failed { return }
  if Storage.get(:local, pictures_key) is none { return }
  known = @known_pictures
  _ = Storage.set(:local, pictures_key, none)

  // A slot's next save includes the change that failed.
  if @kept.has_failed {
    @kept.change(_ => {})
  }

  if @unfinished.has_failed {
    @unfinished.change(_ => {})
  }

  if @listed.has_failed {
    @listed.change(_ => {})
  }

  @replayed.set(known)
}

// Drafts go by a puzzle's whole id, so a challenge's is apart from its board's and from any
// other's.
pub fn draft(id: Str) -> List<Throw> {
  claim any drafts.find(_, asked) returned found { asked == id and found == result }

  drafts.find(@unfinished.value, id)
}

pub fn set_draft(id: Str, seen: [Throw], throws: [Throw]) {
  if throws != seen {
    @unfinished.change(it => {
      claim before drafts.update(_, changed, _, _) { changed == id }

      drafts.update(edit it, id, seen, throws)
    })

    make_room()
  }
}

// Makes a design the unfinished thread of its puzzle. Returns false, and leaves the thread that's
// there, if that would be lost and isn't the one that the player has `given_up`.
pub fn reopen(design: Design, given_up: [Throw]) -> Bool {
  // A design that only this tab has is no reason to let its throws go.
  @kept.read_again()
  stored: List<Design> = if @kept.has_failed or @kept.is_unreadable { [] } else { @designs }
  is_reopened = @unfinished.change(it => {
    claim before drafts.reopen(_, chosen, _, lost) { chosen == design and lost == given_up }

    drafts.reopen(edit it, design, stored, given_up)
  })

  make_room()
  is_reopened
}

// The next pattern that hasn't been matched, going round to the start if need be.
pub fn next_pattern(after: Str = "") -> Puzzle? {
  start = catalog.patterns.find_where(puzzle => puzzle.id == after).map(at => at + 1) else 0
  (catalog.patterns[start..] + catalog.patterns[..start]).first_where(puzzle => stars(puzzle) == 0)
}
