// Storing the gallery, the unfinished threads and Your boards. A change that the browser can't
// store waits in this tab, and every save tries it again. The changes themselves are made by
// saved_gallery, saved_drafts and saved_boards.
import json { Json }
import storage
import ./board_list { BoardList }
import ./drafts { Drafts }
import ./gallery { Gallery }
import ./saved_pictures
import ./waiting { Waiting, left_over, with_change }

const gallery_key = "gallery"
const drafts_key = "drafts"
const boards_key = "boards"

// A slot whose save has failed stops hearing other tabs, and can't save once they have. So each
// kind has a reader that never saves, and a writer that's never read.
//
// The three kinds are spelled out, here and below, for the sake of the `never uses` claims. One
// helper could hold a kind's slots and what's waiting, but the compiler takes a slot inside a
// helper as a way to any handler on the page, and then refuses those claims.
live gallery_reader = storage.slot(gallery_key, Gallery())
live gallery_writer = storage.slot(gallery_key, Gallery(), shows_notice: false)
var waiting_gallery: Waiting<Gallery>? = none

live drafts_reader = storage.slot(drafts_key, Drafts())
live drafts_writer = storage.slot(drafts_key, Drafts(), shows_notice: false)
var waiting_drafts: Waiting<Drafts>? = none

live boards_reader = storage.slot(boards_key, BoardList())
live boards_writer = storage.slot(boards_key, BoardList(), shows_notice: false)
var waiting_boards: Waiting<BoardList>? = none

// What the browser holds, as far as this tab has heard.
pub live stored_gallery = @gallery_reader.value
live stored_drafts = @drafts_reader.value
pub live stored_boards = @boards_reader.value

// What this tab shows.
pub live shown_gallery = @waiting_gallery?.changed else @stored_gallery
pub live shown_drafts = @waiting_drafts?.changed else @stored_drafts
pub live shown_boards = @waiting_boards?.changed else @stored_boards

pub live is_gallery_unreadable = @gallery_reader.is_unreadable
pub live are_drafts_unreadable = @drafts_reader.is_unreadable
pub live are_boards_unreadable = @boards_reader.is_unreadable

// Whether this tab has changes that the browser hasn't stored.
pub live is_gallery_waiting = @waiting_gallery is not none
pub live are_drafts_waiting = @waiting_drafts is not none
pub live are_boards_waiting = @waiting_boards is not none
live is_waiting = @is_gallery_waiting or @are_drafts_waiting or @are_boards_waiting

pub fn change_gallery(change: fn(edit Gallery)) {
  catch_up()
  @waiting_gallery = with_change(@waiting_gallery, @stored_gallery, change)
  save()
}

pub fn change_drafts(change: fn(edit Drafts)) {
  catch_up()
  @waiting_drafts = with_change(@waiting_drafts, @stored_drafts, change)
  save()
}

pub fn change_boards(change: fn(edit BoardList)) {
  catch_up()
  @waiting_boards = with_change(@waiting_boards, @stored_boards, change)
  save()
}

// Pictures can be made again, so a save that fails gets another try with their room.
fn save() {
  store_waiting()
  if @is_waiting { saved_pictures.lend_room(() => store_waiting()) }
}

fn store_waiting() {
  catch_up()
  if @waiting_gallery is some(held) { @gallery_writer.set(held.changed) }
  if @waiting_drafts is some(held) { @drafts_writer.set(held.changed) }
  if @waiting_boards is some(held) { @boards_writer.set(held.changed) }
  catch_up()
}

// Reads what's stored, even if this tab slept through its saving. A change waits until it's found
// there, which it can't be in text that's unreadable.
pub fn catch_up() {
  if try_reading(@gallery_reader) {
    @waiting_gallery = left_over(@waiting_gallery, @stored_gallery, gallery.merge)
  }

  if try_reading(@drafts_reader) {
    @waiting_drafts = left_over(@waiting_drafts, @stored_drafts, drafts.merge)
  }

  if try_reading(@boards_reader) {
    @waiting_boards = left_over(@waiting_boards, @stored_boards, board_list.merge)
  }
}

fn try_reading<T: Json + Copy + Owned>(reader: storage.slot<T>) -> Bool {
  reader.read_again()
  not reader.is_unreadable
}

task hear_other_tabs {
  run while @is_waiting
  restart on @stored_gallery,
    @stored_drafts,
    @stored_boards,
    @is_gallery_unreadable,
    @are_drafts_unreadable,
    @are_boards_unreadable

  catch_up()
}
