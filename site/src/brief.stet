// The panel with the picture, and how the thread compares with it.
import ./drawing { Picture }
import ./pegs { Wrap }
import ./puzzle { Puzzle }
import ./wrap_list { Progress, WrapList }
import ./wraps { Verdict, count_right, describe }

pub view Brief(puzzle: Puzzle, made: [Wrap], progress: Progress) {
  <div class="pattern">
    <h1>{puzzle.name}</h1>
    <p>{puzzle.tip}</p>
    if puzzle.picture is some(picture) {
      <figure><Picture board={puzzle.board} weave={picture}/></figure>
    }
  </div>
  <Comparison puzzle={puzzle} made={made} progress={progress}/>
}

pub view Comparison(puzzle: Puzzle, made: [Wrap], progress: Progress? = none) {
  <div class="comparison">
    if puzzle.picture is some(picture) {
      right = count_right(made, picture.wraps)
      <WrapList label="Wanted" wraps={picture.wraps} right={right}/>
      <WrapList label="Yours" wraps={made} right={right} rest_are_stray={true} progress={progress}/>
    } else {
      <WrapList label="Yours" wraps={made} right={made.size} progress={progress}/>
    }
  </div>
}

pub fn advice(verdict: Verdict) -> Text {
  match verdict {
    :matched => "That's the picture! Tie it off, or weave on."
    :needs(wrap) => "Next, wrap {describe(wrap)}."
    :stray(wrap) => "Peg {describe(wrap)} is out of place. Unwind it, or undo."
  }
}
