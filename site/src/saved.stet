// What the browser keeps between visits.
import storage
import ./board_list { BoardList }
import ./catalog
import ./drafts { Drafts }
import ./flight { Throw }
import ./gallery { Design, Gallery }
import ./gaps { Gap, Gaps }
import ./made { MadeId }
import ./pictures { Pictures }
import ./puzzle { Puzzle }
import ./waiting { Waiting, left_over }

const gallery_key = "gallery"
const drafts_key = "drafts"
const boards_key = "boards"
const pictures_key = "pictures"

// A slot whose save has failed stops hearing other tabs, and can't save once they have. So each of
// these is read by a slot that never saves, and written by another that's never read.
live stored_gallery = storage.slot(gallery_key, Gallery())
live gallery_writer = storage.slot(gallery_key, Gallery(), shows_notice: false)
var waiting_gallery: Waiting<Gallery>? = none

live stored_drafts = storage.slot(drafts_key, Drafts())
live drafts_writer = storage.slot(drafts_key, Drafts(), shows_notice: false)
var waiting_drafts: Waiting<Drafts>? = none

live stored_boards = storage.slot(boards_key, BoardList())
live boards_writer = storage.slot(boards_key, BoardList(), shows_notice: false)
var waiting_boards: Waiting<BoardList>? = none

var design_gaps = Gaps<Design>()
var board_gaps = Gaps<MadeId>()

// These only save time, so the player isn't told if they can't be stored.
live replayed = storage.slot(pictures_key, Pictures(), shows_notice: false)

// What this tab shows.
live kept = @waiting_gallery?.changed else @stored_gallery.value
live unfinished = @waiting_drafts?.changed else @stored_drafts.value
live listed = @waiting_boards?.changed else @stored_boards.value

pub live designs = @kept.designs
pub live board_ids = @listed.ids
pub live is_gallery_unreadable = @stored_gallery.is_unreadable
pub live are_drafts_unreadable = @stored_drafts.is_unreadable
pub live are_boards_unreadable = @stored_boards.is_unreadable
pub live known_pictures = @replayed.value

// Whether this tab has changes that the browser hasn't stored.
pub live is_gallery_waiting = @waiting_gallery is not none
pub live are_drafts_waiting = @waiting_drafts is not none
pub live are_boards_waiting = @waiting_boards is not none
live is_waiting = @is_gallery_waiting or @are_drafts_waiting or @are_boards_waiting

// The designs and boards that this tab shows, but the browser doesn't hold.
pub live unstored_designs: List<Design> = if @is_gallery_unreadable {
  @designs
} else if @is_gallery_waiting {
  @designs.filter(design => not @stored_gallery.value.designs.has(design))
} else {
  []
}

pub live unstored_ids: List<MadeId> = if @are_boards_waiting {
  @board_ids.filter(id => @are_boards_unreadable or not @stored_boards.value.ids.has(id))
} else {
  []
}

fn change_gallery(change: fn(edit Gallery)) {
  catch_up()
  var changed = copy @kept
  change(edit changed)
  @waiting_gallery = Waiting { base: @stored_gallery.value, changed }
  save()
}

fn change_drafts(change: fn(edit Drafts)) {
  catch_up()
  var changed = copy @unfinished
  change(edit changed)
  @waiting_drafts = Waiting { base: @stored_drafts.value, changed }
  save()
}

fn change_boards(change: fn(edit BoardList)) {
  catch_up()
  var changed = copy @listed
  change(edit changed)
  @waiting_boards = Waiting { base: @stored_boards.value, changed }
  save()
}

// Pictures can be made again, so a save that fails gets another try with their room.
fn save() {
  store_waiting()
  if not @is_waiting { return }
  if Storage.get(:local, pictures_key) is none { return }
  known = @known_pictures
  _ = Storage.set(:local, pictures_key, none)
  store_waiting()
  @replayed.set(known)
}

fn store_waiting() {
  catch_up()
  if @waiting_gallery is some(held) { @gallery_writer.set(held.changed) }
  if @waiting_drafts is some(held) { @drafts_writer.set(held.changed) }
  if @waiting_boards is some(held) { @boards_writer.set(held.changed) }
  catch_up()
}

// Reads what's stored, even if this tab slept through its saving. A change waits until it's found
// there, which it can't be in text that's unreadable.
pub fn catch_up() {
  @stored_gallery.read_again()
  if not @is_gallery_unreadable {
    @waiting_gallery = left_over(@waiting_gallery, @stored_gallery.value, gallery.merge)
  }

  @stored_drafts.read_again()
  if not @are_drafts_unreadable {
    @waiting_drafts = left_over(@waiting_drafts, @stored_drafts.value, drafts.merge)
  }

  @stored_boards.read_again()
  if not @are_boards_unreadable {
    @waiting_boards = left_over(@waiting_boards, @stored_boards.value, board_list.merge)
  }
}

task hear_other_tabs {
  run while @is_waiting
  restart on @stored_gallery.value,
    @stored_drafts.value,
    @stored_boards.value,
    @is_gallery_unreadable,
    @are_drafts_unreadable,
    @are_boards_unreadable

  catch_up()
}

pub fn stars(puzzle: Puzzle) -> Int { @kept.stars(puzzle) }

// Returns whether the browser stored it. If not, it waits in this tab.
pub fn keep(puzzle: Puzzle, design: Design) -> Bool {
  proved require design.puzzle_id == puzzle.id

  change_pictures(it => pictures.add(edit it, puzzle))
  change_gallery(it => {
    @design_gaps.follow(it.designs)
    it.keep(puzzle, design)
  })

  not @is_gallery_unreadable and @stored_gallery.value.designs.has(design)
}

// Gives the gap that it leaves, or none if another tab has removed it already.
pub fn remove(design: Design) -> Gap? {
  catch_up()
  gap = try @design_gaps.open(@designs, design)
  change_gallery(it => it.remove(design))
  left = @designs
  change_pictures(it => pictures.prune(edit it, left))
  gap
}

pub fn put_back(design: Design, gap: Gap, puzzle: Puzzle) {
  change_pictures(it => pictures.add(edit it, puzzle))
  change_gallery(it => it.add(design, place: @design_gaps.fill(it.designs, gap, design)))
}

pub fn forget_design(gap: Gap) { @design_gaps.forget(gap) }

pub fn add_board(id: MadeId) {
  // A tab that was open may still list the board, and the slot only saves a list that has changed.
  catch_up()
  if @are_boards_unreadable { change_boards(it => it.remove(id)) }

  @board_gaps.follow(@board_ids)
  change_boards(it => it.add(id, 0))
}

// Gives the gap that it leaves, or none if another tab has removed it already.
pub fn remove_board(id: MadeId) -> Gap? {
  catch_up()
  gap = try @board_gaps.open(@board_ids, id)
  change_boards(it => it.remove(id))
  gap
}

pub fn put_board_back(id: MadeId, gap: Gap) {
  change_boards(it => it.add(id, @board_gaps.fill(it.ids, gap, id)))
}

pub fn forget_board(gap: Gap) { @board_gaps.forget(gap) }

// A challenge is found only once its picture is known, which `fill_pictures` sees to.
pub fn find_puzzle(id: Str) -> Puzzle? { pictures.find_puzzle(@known_pictures, id) }

pub fn fill_pictures() {
  shown = @designs
  change_pictures(it => pictures.fill(edit it, shown))
}

// If two tabs save at once, the picture that's lost is made again when it's needed.
fn change_pictures(change: fn(edit Pictures)) {
  @replayed.read_again()
  var changed = copy @known_pictures
  change(edit changed)
  if changed != @known_pictures or @replayed.has_failed { @replayed.set(changed) }
}

// Drafts go by a puzzle's whole id, so a challenge's is apart from its board's and from any
// other's.
pub fn draft(id: Str) -> List<Throw> {
  claim any drafts.find(_, asked) returned found { asked == id and found == result }

  drafts.find(@unfinished, id)
}

pub fn set_draft(id: Str, seen: [Throw], throws: [Throw]) {
  if throws != seen {
    change_drafts(it => {
      claim before drafts.update(_, changed, _, _) { changed == id }

      drafts.update(edit it, id, seen, throws)
    })
  }
}

// Makes a design the unfinished thread of its puzzle. Returns false, and leaves the thread that's
// there, if that would be lost and isn't the one that the player has `given_up`.
pub fn reopen(design: Design, given_up: [Throw]) -> Bool {
  // A design that only this tab has is no reason to let its throws go.
  catch_up()
  stored = @designs.filter(other => not @unstored_designs.has(other))
  var is_reopened = false
  change_drafts(it => {
    claim before drafts.reopen(_, chosen, _, lost) { chosen == design and lost == given_up }

    is_reopened = drafts.reopen(edit it, design, stored, given_up)
  })

  is_reopened
}

// The next pattern that hasn't been matched, going round to the start if need be.
pub fn next_pattern(after: Str = "") -> Puzzle? {
  start = catalog.patterns.find_where(puzzle => puzzle.id == after).map(at => at + 1) else 0
  (catalog.patterns[start..] + catalog.patterns[..start]).first_where(puzzle => stars(puzzle) == 0)
}
