// What's said of a finished thread.
import icons { Icon }
import ./gallery { Design }
import ./keys { keep_space }
import ./next_pattern { next_pattern }
import ./puzzle { Puzzle, max_stars }
import ./session { session }
import ./unpicking { start_over }
import ./wraps { describe }

pub fn outcome(puzzle: Puzzle, design: Design) -> Text {
  throws = design.throws.size.with_noun("throw")
  match puzzle.judge(design.weave.wraps) {
    none => "{design.weave.wraps.size.with_noun("wrap")} in {throws}"
    some(:matched) => "Matched in {throws}"
    some(:needs(wrap)) => "No match: it stops before {describe(wrap)}"
    some(:stray(wrap)) => "No match: {describe(wrap)} is out of place"
  }
}

pub view Stars(count: Int) {
  <span class="stars" role="img" aria-label="{count} of {max_stars} stars">
    for i in 0..max_stars {
      <span class.earned={i < count}><Icon name={icons.star}/></span>
    }
  </span>
}

pub view Result(puzzle: Puzzle, design: Design, play: session) {
  is_match = design.matches(puzzle)

  <div class="result" on.keydown={keep_space(event)}>
    if is_match { <Stars count={puzzle.stars(design.throws.size)}/> }
    <h2>
      if is_match { "That's the picture!" } else { "A design of your own" }
    </h2>
    <p>"{outcome(puzzle, design)}."</p>
    if not is_match {
      <a class="button primary" href="/gallery" autofocus>"See the gallery"</a>
    } else if next_pattern(after: puzzle.id) is some(next) {
      <a class="button primary" href="/play/{next.id}" autofocus>"Next: {next.name}"</a>
    } else {
      <a class="button primary" href="/patterns" autofocus>"You've matched them all"</a>
    }
    <div>
      <button on.click={play.resume()}>"Weave on"</button>
      <button on.click={await start_over(play)}>"Start over"</button>
    </div>
  </div>
}
