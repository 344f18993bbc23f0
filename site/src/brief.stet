// The panel with the picture, and how the thread compares with it.
import icons { Icon }
import ./drawing { Picture }
import ./pegs { Wrap }
import ./puzzle { Puzzle }
import ./wraps { Verdict, count_right, describe, letter }

pub view Brief(puzzle: Puzzle, made: [Wrap]) {
  <div class="pattern">
    <h1>{puzzle.name}</h1>
    <p>{puzzle.tip}</p>
    if puzzle.picture is some(picture) {
      <figure><Picture board={puzzle.board} weave={picture}/></figure>
    }
  </div>
  <Comparison puzzle={puzzle} made={made}/>
}

pub view Comparison(puzzle: Puzzle, made: [Wrap]) {
  <div class="comparison">
    if puzzle.picture is some(picture) {
      right = count_right(made, picture.wraps)
      <WrapList label="Wanted" wraps={picture.wraps} right={right}/>
      <WrapList label="Yours" wraps={made} right={right} rest_are_stray={true}/>
    } else {
      <WrapList label="Yours" wraps={made} right={made.size}/>
    }
  </div>
}

// The first `right` wraps are marked as right.
view WrapList(label: Str, wraps: [Wrap], right: Int, rest_are_stray: Bool = false) {
  <h2>{label}</h2>
  <ol aria-label={label}>
    for i, wrap in wraps key i {
      <li class.right={i < right} class.stray={i >= right and rest_are_stray}>
        "{letter(wrap.peg)}"
        <span class="sr-only">" {wrap.direction.name}"</span>
        <Icon name={if wrap.direction == :clockwise { icons.rotate_cw } else { icons.rotate_ccw }}/>
      </li>
    }
    if wraps.is_empty() { <li class="nothing">"No wraps yet"</li> }
  </ol>
}

pub fn advice(verdict: Verdict) -> Text {
  match verdict {
    :matched => "That's the picture! Tie it off, or weave on."
    :needs(wrap) => "Next, wrap {describe(wrap)}."
    :stray(wrap) => "Peg {describe(wrap)} is out of place. Unwind it, or undo."
  }
}
