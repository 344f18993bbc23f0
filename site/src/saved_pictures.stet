// The challenges' pictures that the browser keeps. They only save time, so the player isn't told if
// they can't be stored.
import storage
import ./gallery { Design }
import ./pictures { Pictures }
import ./puzzle { Puzzle }

const pictures_key = "pictures"

live pictures_slot = storage.slot(pictures_key, Pictures(), shows_notice: false)
pub live known = @pictures_slot.value

// A challenge is found only once its picture is known, which `fill` sees to.
pub fn find_puzzle(id: Str) -> Puzzle? { pictures.find_puzzle(@known, id) }

pub fn fill(designs: [Design]) { change_pictures(it => pictures.fill(edit it, designs)) }

pub fn add(puzzle: Puzzle) { change_pictures(it => pictures.add(edit it, puzzle)) }

pub fn prune(designs: [Design]) { change_pictures(it => pictures.prune(edit it, designs)) }

// If two tabs save at once, the picture that's lost is made again when it's needed.
fn change_pictures(change: fn(edit Pictures)) {
  @pictures_slot.read_again()
  var changed = copy @known
  change(edit changed)
  if changed != @known or @pictures_slot.has_failed { @pictures_slot.set(changed) }
}

// If any pictures are stored, this takes them out for `retry`, and puts them back if they still
// fit.
pub fn lend_room(retry: fn()) {
  if Storage.get(:local, pictures_key) is none { return }
  lent = @known
  _ = Storage.set(:local, pictures_key, none)
  retry()
  @pictures_slot.set(lent)
}
