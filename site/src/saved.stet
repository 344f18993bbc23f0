// What the browser keeps between visits.
import json { Json }
import storage
import ./board_list { BoardList }
import ./catalog
import ./drafts { Drafts }
import ./flight { Throw }
import ./gallery { Design, Gallery }
import ./gaps { Gap, Gaps }
import ./made { MadeId }
import ./pictures { Pictures }
import ./puzzle { Puzzle }
import ./waiting { Waiting, left_over, with_change }

const gallery_key = "gallery"
const drafts_key = "drafts"
const boards_key = "boards"
const pictures_key = "pictures"

// A slot whose save has failed stops hearing other tabs, and can't save once they have. So each
// kind has a reader that never saves, and a writer that's never read.
//
// These are spelled out three times for the sake of the `never uses` claims. The compiler takes a
// slot inside a helper as a way to any handler on the page, and then refuses those claims.
live gallery_reader = storage.slot(gallery_key, Gallery())
live gallery_writer = storage.slot(gallery_key, Gallery(), shows_notice: false)
var waiting_gallery: Waiting<Gallery>? = none

live drafts_reader = storage.slot(drafts_key, Drafts())
live drafts_writer = storage.slot(drafts_key, Drafts(), shows_notice: false)
var waiting_drafts: Waiting<Drafts>? = none

live boards_reader = storage.slot(boards_key, BoardList())
live boards_writer = storage.slot(boards_key, BoardList(), shows_notice: false)
var waiting_boards: Waiting<BoardList>? = none

var design_gaps = Gaps<Design>()
var board_gaps = Gaps<MadeId>()

// These only save time, so the player isn't told if they can't be stored.
live pictures_slot = storage.slot(pictures_key, Pictures(), shows_notice: false)

// What the browser holds, as far as this tab has heard.
live stored_gallery = @gallery_reader.value
live stored_drafts = @drafts_reader.value
live stored_boards = @boards_reader.value

// What this tab shows.
live shown_gallery = @waiting_gallery?.changed else @stored_gallery
live shown_drafts = @waiting_drafts?.changed else @stored_drafts
live shown_boards = @waiting_boards?.changed else @stored_boards

pub live designs = @shown_gallery.designs
pub live board_ids = @shown_boards.ids
pub live is_gallery_unreadable = @gallery_reader.is_unreadable
pub live are_drafts_unreadable = @drafts_reader.is_unreadable
pub live are_boards_unreadable = @boards_reader.is_unreadable
pub live known_pictures = @pictures_slot.value

// Whether this tab has changes that the browser hasn't stored.
pub live is_gallery_waiting = @waiting_gallery is not none
pub live are_drafts_waiting = @waiting_drafts is not none
pub live are_boards_waiting = @waiting_boards is not none
live is_waiting = @is_gallery_waiting or @are_drafts_waiting or @are_boards_waiting

fn is_stored(design: Design) -> Bool {
  not @is_gallery_unreadable and @stored_gallery.designs.has(design)
}

// Usually this tab shows just what's stored, and there's no need to search for each design.
live may_lack_designs = @is_gallery_unreadable or @is_gallery_waiting

// The designs that this tab shows are divided between these two.
fn stored_designs() -> List<Design> {
  if @may_lack_designs { @designs.filter(design => is_stored(design)) } else { @designs }
}

pub live unstored_designs: List<Design> = if @may_lack_designs {
  @designs.filter(design => not is_stored(design))
} else {
  []
}

// The boards that this tab lists, but couldn't store.
pub live unstored_ids: List<MadeId> = if @are_boards_waiting {
  @board_ids.filter(id => @are_boards_unreadable or not @stored_boards.ids.has(id))
} else {
  []
}

fn change_gallery(change: fn(edit Gallery)) {
  catch_up()
  @waiting_gallery = with_change(@waiting_gallery, @stored_gallery, change)
  save()
}

fn change_drafts(change: fn(edit Drafts)) {
  catch_up()
  @waiting_drafts = with_change(@waiting_drafts, @stored_drafts, change)
  save()
}

fn change_boards(change: fn(edit BoardList)) {
  catch_up()
  @waiting_boards = with_change(@waiting_boards, @stored_boards, change)
  save()
}

// Pictures can be made again, so a save that fails gets another try with their room.
fn save() {
  store_waiting()
  if not @is_waiting { return }
  if Storage.get(:local, pictures_key) is none { return }
  known = @known_pictures
  _ = Storage.set(:local, pictures_key, none)
  store_waiting()
  @pictures_slot.set(known)
}

fn store_waiting() {
  catch_up()
  if @waiting_gallery is some(held) { @gallery_writer.set(held.changed) }
  if @waiting_drafts is some(held) { @drafts_writer.set(held.changed) }
  if @waiting_boards is some(held) { @boards_writer.set(held.changed) }
  catch_up()
}

// Reads what's stored, even if this tab slept through its saving.
pub fn catch_up() {
  @waiting_gallery = still_waiting(@gallery_reader, @waiting_gallery, gallery.merge)
  @waiting_drafts = still_waiting(@drafts_reader, @waiting_drafts, drafts.merge)
  @waiting_boards = still_waiting(@boards_reader, @waiting_boards, board_list.merge)
}

// A change waits until it's found in storage, which it can't be in text that's unreadable.
fn still_waiting<T: Json + Copy + Owned + Equal>(
  reader: storage.slot<T>,
  waiting: Waiting<T>?,
  merge: pure fn(T, T, T) -> T,
) -> Waiting<T>? {
  reader.read_again()
  if reader.is_unreadable { waiting } else { left_over(waiting, reader.value, merge) }
}

task hear_other_tabs {
  run while @is_waiting
  restart on @stored_gallery,
    @stored_drafts,
    @stored_boards,
    @is_gallery_unreadable,
    @are_drafts_unreadable,
    @are_boards_unreadable

  catch_up()
}

pub fn stars(puzzle: Puzzle) -> Int { @shown_gallery.stars(puzzle) }

// Returns whether the browser stored it. If not, it waits in this tab.
pub fn keep(puzzle: Puzzle, design: Design) -> Bool {
  proved require design.puzzle_id == puzzle.id

  change_pictures(it => pictures.add(edit it, puzzle))
  change_gallery(it => {
    @design_gaps.follow(it.designs)
    it.keep(puzzle, design)
  })

  is_stored(design)
}

// Gives the gap that it leaves, or none if another tab has removed it already.
pub fn remove(design: Design) -> Gap? {
  catch_up()
  gap = try @design_gaps.open(@designs, design)
  change_gallery(it => it.remove(design))
  left = @designs
  change_pictures(it => pictures.prune(edit it, left))
  gap
}

pub fn put_back(design: Design, gap: Gap, puzzle: Puzzle) {
  change_pictures(it => pictures.add(edit it, puzzle))
  change_gallery(it => it.add(design, place: @design_gaps.fill(it.designs, gap, design)))
}

pub fn forget_design(gap: Gap) { @design_gaps.forget(gap) }

pub fn add_board(id: MadeId) {
  // A tab that was open may still list the board, and the slot only saves a list that has changed.
  catch_up()
  if @are_boards_unreadable { change_boards(it => it.remove(id)) }

  @board_gaps.follow(@board_ids)
  change_boards(it => it.add(id, 0))
}

// Gives the gap that it leaves, or none if another tab has removed it already.
pub fn remove_board(id: MadeId) -> Gap? {
  catch_up()
  gap = try @board_gaps.open(@board_ids, id)
  change_boards(it => it.remove(id))
  gap
}

pub fn put_board_back(id: MadeId, gap: Gap) {
  change_boards(it => it.add(id, @board_gaps.fill(it.ids, gap, id)))
}

pub fn forget_board(gap: Gap) { @board_gaps.forget(gap) }

// A challenge is found only once its picture is known, which `fill_pictures` sees to.
pub fn find_puzzle(id: Str) -> Puzzle? { pictures.find_puzzle(@known_pictures, id) }

pub fn fill_pictures() {
  shown = @designs
  change_pictures(it => pictures.fill(edit it, shown))
}

// If two tabs save at once, the picture that's lost is made again when it's needed.
fn change_pictures(change: fn(edit Pictures)) {
  @pictures_slot.read_again()
  var changed = copy @known_pictures
  change(edit changed)
  if changed != @known_pictures or @pictures_slot.has_failed { @pictures_slot.set(changed) }
}

// Drafts go by a puzzle's whole id, so a challenge's is apart from its board's and from any
// other's.
pub fn draft(id: Str) -> List<Throw> {
  claim any drafts.find(_, asked) returned found { asked == id and found == result }

  drafts.find(@shown_drafts, id)
}

pub fn set_draft(id: Str, seen: [Throw], throws: [Throw]) {
  if throws != seen {
    change_drafts(it => {
      claim before drafts.update(_, changed, _, _) { changed == id }

      drafts.update(edit it, id, seen, throws)
    })
  }
}

// Makes a design the unfinished thread of its puzzle. Returns false, and leaves the thread that's
// there, if that would be lost and isn't the one that the player has `given_up`.
pub fn reopen(design: Design, given_up: [Throw]) -> Bool {
  // A design that only this tab has is no reason to let its throws go.
  catch_up()
  stored = stored_designs()
  var is_reopened = false
  change_drafts(it => {
    claim before drafts.reopen(_, chosen, _, lost) { chosen == design and lost == given_up }

    is_reopened = drafts.reopen(edit it, design, stored, given_up)
  })

  is_reopened
}

// The next pattern that hasn't been matched, going round to the start if need be.
pub fn next_pattern(after: Str = "") -> Puzzle? {
  start = catalog.patterns.find_where(puzzle => puzzle.id == after).map(at => at + 1) else 0
  (catalog.patterns[start..] + catalog.patterns[..start]).first_where(puzzle => stars(puzzle) == 0)
}
