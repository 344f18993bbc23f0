# Thread Around the Dots

A puzzle in an embroidery hoop. Throw a puck on a thread, so that it winds round the pegs as a small picture shows. There are twelve patterns and three free boards. Finished threads hang in a gallery, and one can be sent to a friend as a puzzle of its own.

It's a web page of HTML and SVG, written in Stet. Stet's pages are experimental, and this one has only been tried in Chromium.

    stet run --watch    # serves it, and prints the address
    stet test
    stet prove
    stet release        # writes site/dist; the host has to answer every path with index.html

## How to play

- Pull back anywhere on the cloth, and let go. Or use the sliders, or the arrow keys and Space.
- Throw across the thread to swing. Spare thread is wound on the puck: a throw away from the thread lets it out, and a throw toward it winds it in.
- The next throw begins where the puck stops. **Undo** is free, and **Show me** plays a solution.
- If the puck stops with exactly the wanted wraps, the thread is tied off and kept. **Tie off** keeps any other thread that has a wrap.

The brief left these open:

- Any bend at a peg is a wrap, however slight.
- The thread goes round a peg by 16 corners, and another wrap begins each time that it bends again at the corner where it met the peg. That's its 17th bend in a row there, its 33rd, and so on. This comes before the thread has turned by a full 360°, by as much as its first bend there falls short of a whole corner. So it's less than 22.7° early, and never late.
- Where the puck ends up doesn't affect a match, and a match that it only passes through doesn't count.
- The thread and the puck pass freely over the thread and its knot.
- A match earns three stars within par, two within twice par, and otherwise one.
- Designs, stars and unfinished threads are kept in the browser. Removing a design leaves its stars. A design of over 200 throws can't be shared.

## The rules, and how they're kept

The thread lies on whole-number coordinates, and goes round a peg by the corners of a 16-sided polygon. The puck's motion uses floats, but it only suggests a move, which the thread checks and may refuse.

| Rule | Proved | Only tested |
|-|-|-|
| The thread never passes through a peg. | No part of a thread is ever inside a peg. Each of the three ways to move it is checked on every call, and refused exactly when it would sweep over a peg. | Over many moves, the thread goes round the pegs just as the puck did. A move that's possible isn't refused. |
| It never grows longer. | No throw or undo changes the thread's length, its knot or the pegs. No more is laid than that length, which is checked on every move. | The puck swings when the thread runs out. |
| A match depends on the exact pegs and directions. | A list of wraps is judged a match exactly when it equals the picture's. Keeping a design changes the best results only if it matches. | The page judges the thread when the puck stops. |
| An unwound wrap disappears. | Every bend is held by a peg on the inside of its turn. The list has just the pegs and directions that hold the thread now, in order. | How many times in a row a coiled peg is listed. Going back the same way unwinds everything. |

It's also proved that a moving puck slows at every tick, and that keeping a design loses no other and spoils no best result.

Everything else is only tested: the swings and bounces, that every pattern can be matched, the pictures, saving, links, and what the page shows. No test listens to the sounds.

## The code

In site/src, the rules build up through `geometry`, `strand`, `pegs`, `thread`, `flight` and `game`. `wraps` compares lists, `weave` draws a thread from its list, and `catalog` has the boards. `session` and `saved` hold the state, and `play` is the main screen.

solver/solver.stet finds the solutions that set par. Solutions, unfinished threads and shared links are all lists of throws, so a change to `flight` or to a board changes what they make.

The page uses Stet's look, icons, dialog, toasts, tooltips and shortcuts. It leaves out extra/undo, since the game already keeps its list of throws and has no redo, and tabs, since each screen has its own address.
