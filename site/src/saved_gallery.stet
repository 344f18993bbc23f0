// The gallery and its stars, as this tab shows and changes them.
import ./gallery { Design }
import ./gaps { Gap, Gaps }
import ./puzzle { Puzzle }
import ./saved
import ./saved_pictures

pub live designs = saved.shown_gallery.designs
var design_gaps = Gaps<Design>()

fn is_stored(design: Design) -> Bool {
  not saved.is_gallery_unreadable and saved.stored_gallery.designs.has(design)
}

// Usually this tab shows just what's stored, and there's no need to search for each design.
live may_lack_designs = saved.is_gallery_unreadable or saved.is_gallery_waiting

// The designs that this tab shows are divided between these two.
pub fn stored_designs() -> List<Design> {
  if @may_lack_designs { @designs.filter(design => is_stored(design)) } else { @designs }
}

pub live unstored_designs: List<Design> = if @may_lack_designs {
  @designs.filter(design => not is_stored(design))
} else {
  []
}

pub fn stars(puzzle: Puzzle) -> Int { saved.shown_gallery.stars(puzzle) }

// Returns whether the browser stored it. If not, it waits in this tab.
pub fn keep(puzzle: Puzzle, design: Design) -> Bool {
  proved require design.puzzle_id == puzzle.id

  saved_pictures.add(puzzle)
  saved.change_gallery(it => {
    @design_gaps.follow(it.designs)
    it.keep(puzzle, design)
  })

  is_stored(design)
}

// Gives the gap that it leaves, or none if another tab has removed it already.
pub fn remove(design: Design) -> Gap? {
  saved.catch_up()
  gap = try @design_gaps.open(@designs, design)
  saved.change_gallery(it => it.remove(design))
  saved_pictures.prune(@designs)
  gap
}

pub fn put_back(design: Design, gap: Gap, puzzle: Puzzle) {
  saved_pictures.add(puzzle)
  saved.change_gallery(it => it.add(design, place: @design_gaps.fill(it.designs, gap, design)))
}

pub fn forget(gap: Gap) { @design_gaps.forget(gap) }
