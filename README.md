# Thread Around the Dots

This is a puzzle that's played in a web browser. You throw a puck that's tied to a thread, so that the thread winds round the pegs in an embroidery hoop as a small picture shows. There are twelve patterns to match and three free boards, and you can make boards of your own. Finished threads hang in a gallery, and you can send one to a friend as a puzzle.

The page is HTML and SVG, and is written in Stet. It has no server, so it saves everything in the browser. Stet's pages are experimental, and this one has only been tried in Chromium.

## Run it, and match a first pattern

You need Stet, and node 22.15 or later. Run this in the project's folder:

    stet run

1. Open the address that it prints, which is normally http://127.0.0.1:8080. A browser with nothing saved shows the pattern First Catch. Its picture asks for one wrap, clockwise round peg A.
2. Set **Direction** to 0° and **Power** to 60%, and press **Throw**.
3. The puck swings round the peg and stops. The page says "That's the picture!" and "Matched in 1 throw.", and gives you three stars.
4. Open **Gallery** to see your design, or press **Next: Snail** to go on.

You can also aim by pulling back anywhere on the cloth and letting go, or with the arrow keys and Space.

## What's proved, and what's only tested

Stet's compiler proves these for every input:

- No part of the thread is ever inside a peg, and the thread keeps to its side of each peg as the puck moves.
- The thread never grows longer.
- The list of wraps has just the pegs and directions that hold the thread now, and it's judged a match exactly when it equals the picture's.
- Keeping a design loses no other, and changes a best result only if the design matches. Merging two tabs' saves keeps each design and board that either added.
- A made board has no faults exactly when it keeps the five rules below, and such a board is read back unchanged from its link.

The first two hold because the code checks each move as it's made, and refuses a bad one. Most other things are only tested. That includes how the puck swings and bounces, that every pattern can be matched, that the same throws always make the same thread, that changes reach the browser's storage, and all that the page shows. [The details](#whats-proved-in-detail) follow the rules.

## The rules

### Throwing

- A throw across the thread swings the puck. Spare thread is wound on the puck, so a throw away from the thread lets it out, and a throw toward it winds it in.
- The next throw begins where the puck stops. From a stop exactly on the knot, the puck flies the way that it's aimed, and lets thread out.
- The thread and the puck pass freely over the thread and its knot.
- **Undo** takes a throw back at no cost, and **Show me** plays a solution.

### Wraps

- A wrap needs a bend, and any bend will do. So the middle peg of a straight row isn't listed, and a bend too slight to see is.
- The thread goes round a peg by 16 corners, and another wrap begins each time that it bends again at the corner where it met the peg. That's its 17th bend in a row there, its 33rd, and so on. This comes before the thread has turned by a full 360°, by as much as its first bend there falls short of a whole corner. So it's less than 22.7° early, and never late.
- Each extra lap of a peg is drawn as a ring, up to four rings.
- On a phone, each list of wraps is one row, so that the hoop doesn't move, and at least 8 wraps fit. A longer list says which are in view, as in "13–20 of 20", and can be swiped, or moved by the arrows beside that. On a board, Yours goes back to its newest wrap at every throw, undo and reload.

### Matches and stars

- If the puck stops with exactly the wanted wraps, the thread is tied off and kept. Where the puck ends up doesn't matter, and a match that it only passes through doesn't count. **Tie off** keeps any other thread that has a wrap.
- A thread that already matches when its board opens waits for **Tie off** or another throw. That happens if a throw ended while the player was away, or if a matching design is reopened.
- A match earns three stars within par, two within twice par, and otherwise one.
- The page's bare address opens the next unmatched pattern, on a reload too.

### Unfinished threads

- A throw is saved as it's made.
- Each board and each challenge has one unfinished thread of its own, which all of a browser's tabs share. A throw from a tab that's out of date is dropped.
- Unfinished threads aren't listed anywhere. One is found by opening its board or challenge.
- **Start over** unpicks the thread. It asks first, unless the thread has only one or two throws, or has just been kept.
- A design that's reopened takes the place of its board's unfinished thread. The page asks first if that would lose even one throw. So it doesn't ask if the design begins with all of that thread's throws, or if that thread is itself a design that the browser has stored. Declining changes nothing, and the close-up then links to the unfinished thread.
- Agreeing to either question covers only the thread that was asked about. If another tab has changed it meanwhile, that answer unpicks nothing, and the page asks again if even one throw would be lost.

### The gallery

- **Weave on**, in any design's close-up, reopens it on the pattern, free board, made board or challenge that it was woven on, with the thread as it was tied off. It then plays as if the player had just made those throws: they can be undone, outlast a reload, and count toward par.
- A reopened design stays in the gallery, in its place. Tying off a changed thread hangs a new design, and an unchanged one adds no second copy. Reopening earns no stars, and adds no board to Your boards.
- A design is reopened by replaying its throws, as a reload does, so one of hundreds can take seconds.
- A challenge's link holds up to 200 throws. A longer design says so, with its own number, in place of **Challenge a friend**.
- A challenge's picture is saved with a design that's made on it, under the key `pictures`. The gallery makes any that are missing, so it can be slow once, and for as long as nothing can be saved.

### Removing a design or a board

- Removing a design leaves its stars. Removing a board leaves its designs, stars, links and unfinished thread.
- **Undo** puts a removed design or board where it would be if it had never been removed, and leaves one that's already back where it is. No dates are saved, so if another tab has meanwhile removed a neighbor and brought it back, the two may be swapped.

### Made boards

**Make a board** is on Patterns, under Your boards. Tap bare cloth to add a peg, and drag the pegs, the knot and the puck. Or use **Add a peg**, choose a piece from the list, and type its spot. Outside a field, the arrow keys move the chosen piece, and Delete removes a peg.

Spots are whole centimeters, right and down from the hoop's middle. Distances are between middles, and are never rounded. **Save and play** is disabled, and the maker says why, until the board keeps these five rules:

- It has 1 to 12 pegs, each at most 14 cm from the middle and at least 7 cm from every other.
- The knot and the puck are each at most 18 cm from the middle, and at least 3 cm apart.
- The straight thread between them, ends included, stays at least 3 cm from every peg.
- The length is 10 to 300 whole cm, and at least 1 cm more than that straight thread.
- The name has 1 to 24 characters of any kind, once spaces of every kind are dropped from its ends. A character is what a reader sees as one, so a flag, or a letter and its accent, counts once.

Nor can the board be saved while a spot's field doesn't hold a whole number within 20,000 of zero. A piece that's typed beyond the frame is drawn at its edge.

A made board plays like a free board, and its screen also has **Copy link** and **Edit a copy**, which a challenge on it doesn't. Opening a link adds nothing to Your boards. Boards are the same only if their pegs in order, knot, puck, length, color and name all agree, and saving one that's listed just opens it.

#### A made board's address

    /play/made~NAME~PEGS~KNOT~PUCK~LENGTH~COLOR
    /play/made~4b697465~0x0p9x-4p-3x-11~0x14~-10x4~80~gold

The second is "Kite", with pegs at (0, 0), (9, -4) and (-3, -11).

- NAME is the name's UTF-8 bytes in lowercase hex, without spaces at its ends.
- A spot is RIGHT`x`DOWN. PEGS is the pegs' spots in order, with `p` between them.
- Numbers are whole centimeters, with no plus sign or leading zero.
- COLOR is `coral`, `gold`, `mint`, `rose` or `sky`.

A board has just this one spelling, and any other counts as garbled. A challenge adds `_DIRECTION-POWER` for each throw, as in `…~gold_10-60`. With `/make/` in place of `/play/`, a board's address opens the maker.

### What the browser keeps

- It keeps the designs, the stars, the unfinished threads and Your boards.
- Nothing checks stars or a design that were edited in storage. So a player can edit their own stars, and an edited design may not make its picture when it's reopened.
- A browser that's killed may lose its last minute of saves. It also has no lock on its storage, so of two tabs that save within a few milliseconds, one can lose a throw, a design or a board.

### When storage is full

- Pictures give up their room to a design, a throw or a board that needs it.
- A throw, a design, a board or a reopened thread that still can't be stored waits in its tab, and so does an undo or a removal. Play goes on, and every screen of that tab has a warning, which can't be dismissed.
- A design that's waiting is marked in the gallery, and its thread stays on its board. A board that's waiting is named in the warning, and stays listed.
- Once there's room, the tab's next save of any kind stores all that's waiting, and erases nothing that other tabs have saved. What's waiting of one kind is stored together, or not at all. A design or a board that waited goes behind those that other tabs saved meanwhile.
- If another tab has meanwhile saved a thread on the same board, that one stands, and this tab takes it up. If it has only emptied that board, as by **Start over** or **Tie off**, the thread that's waiting stays, since that tab never saw its last throws.
- Closing or reloading the tab loses what's waiting, and leaves what was last stored.

### When a save can't be read

- While the gallery, Your boards or the unfinished threads can't be read, every screen says so, and play goes on. Your boards counts as unreadable if a stored board breaks a rule.
- The text is left alone until the next save of its own kind, which for the gallery is a design. It's then set aside whole, under the key `gallery.unread`, `boards.unread` or `drafts.unread`.
- A tab that was open when the gallery was damaged needs a reload before it can store a design that it already shows.

## What's proved, in detail

The thread lies on whole-number coordinates, and goes round a peg by the corners of a 16-sided polygon. The puck's motion uses floats, but it only suggests a move, which the thread checks and may refuse.

One gap is shared by every rule about what's saved. The proofs cover each way of changing the gallery, the unfinished threads and Your boards, such as keeping a design. It's only tested that the page stores just those changes, and never overwrites what's saved in some other way. Proofs about what the page itself does also rely on Stet's experimental model of a page.

**The thread never passes through a peg.**

- Proved: no part of a thread is ever inside a peg. At every tick of a throw, it keeps to its side of each peg, and goes round it just as often as the puck takes it round. Each of the three ways to move it is checked on every call, and refused exactly when it would sweep over a peg.
- Only tested: that proof takes one peg at a time. That the thread goes round several in the same order as the puck did is tested, by real throws on every built-in board, and on made boards drawn at random. So is what's drawn, except that a coil's rings are proved to stay near their own peg.

**It never grows longer, and it lets the puck go wherever it can.**

- Proved: no throw or undo changes the thread's length, its knot or the pegs. No more is laid than that length, which is checked on every move.
- Proved: a simple move is refused only if the puck would hit a peg, or the thread wouldn't reach. A move is simple if the thread comes off any number of corners, then catches on at most one, and is then taut, having crossed only bare cloth.
- Only tested: that no other move is wrongly refused, such as one that catches two corners at once, that the puck swings when the thread runs out, and that it can be thrown from wherever it stops.

**A match depends on the exact list of wraps, and an unwound wrap disappears.**

- Proved: a list of wraps is judged a match exactly when it equals the picture's. Every bend is held by a peg on the inside of its turn. The list has just the pegs and directions that hold the thread now, in order. A coiled peg is listed once for 1 to 16 bends in a row, twice for 17 to 32, and so on.
- Only tested: that the 17th bend is at the corner where the thread met the peg, less than 22.7° before a full turn. Which way round is called clockwise. That going back the same way unwinds everything, and that the page judges the thread when the puck stops.

**A best result is one that was earned.**

- Proved: keeping a design changes the best results only if it matches. Then it changes only its own puzzle's, to the lesser of the old best and the design's throws. It loses no other design, and adds no other. Removing a design or putting one back changes no result.
- Only tested: the stars that a result earns. Nothing checks that what the browser has stored was earned.

**The page keeps only the player's own thread, at rest.**

- Proved: the page asks to keep a design only with the throws, wraps and end of the player's own game, taken while the puck was still and Show me was off. It asks to put back only a design that was just removed.
- Proved: no throw, tick or undo during Show me touches the player's game, and Stop gives it back as it was. A board's screen never asks to save the solution's throws as the player's own.
- Only tested: that each button and key does what it says, and that replaying a design's throws makes its thread.

**Nothing that a player weaves is lost.**

- Proved: a throw adds just itself to the player's throws, a tick leaves them as they are, and an undo takes back just the last.
- Proved: a board asks to save only the player's throws as its unfinished thread. Or it asks to empty that thread, once keeping a design has reported success.
- Proved: a save from a board replaces the unfinished thread exactly when that's the one that the tab says it last saw. It leaves other boards' alone.
- Proved: reading or saving an unfinished thread goes by the whole id that it's given, and never a part of it. A challenge's id is its whole link.
- Only tested: that every throw is saved, under the board or challenge that's being played, and is there when that's next opened. That a tab knows what it last saw and follows the others, and that nothing else clears the board.
- Only tested: that saves that can't be read are reported and set aside.

**Whatever is woven or made is stored, or the page is saying that it isn't.**

- Proved: merging what's waiting with another tab's save keeps each design and board that either added, and leaves out just those that either removed. Neither's new best result is lost, and none is made up. A waiting thread gives way exactly when the other tab has saved a different thread on that board, and every other thread is as that tab left it.
- Proved: a change stops waiting only when what's stored is that change, or merging it in would alter nothing.
- Only tested: that every change goes through that waiting, that each save tries it again, that keeping a design or a board reports full storage, that the warnings and the gallery's marks follow it, and the order of a merged list.

**Agreeing to unpick a thread covers only the very thread that was asked about.**

- Proved: **Start over** empties a board's game exactly when its throws are the ones that it's given, and otherwise changes nothing.
- Proved: **Weave on** in a close-up replaces an unfinished thread in just three cases. The design begins with that thread, or that thread is a stored design of the same puzzle, or the player has agreed to give it up.
- Only tested: that **Start over** is given the throws that its question was about, and first takes up what other tabs have saved. Which designs count as stored, and that both ask again.

**Undo puts a removed design or board where it would have been.**

- Proved: it goes in at the place given, with the rest in order, unless it's already there.
- Only tested: finding that place, against a model, while two tabs add and one removes and puts back at random.

**A reopened design is the very thread that was tied off, where it was woven, and the gallery keeps the original.**

- Proved: reopening makes the design's throws the unfinished thread of its own board or challenge, and leaves every other alone. A board that's started from some throws has just those, and its puck is at rest.
- Checked by the compiler: reopening never asks to add, keep or remove a design. Only a close-up's **Remove** asks to remove one.
- Proved: tying off a design that's in the gallery leaves the designs and their order as they were. Any other goes first, ahead of all the rest.
- Only tested: that the close-up reopens its own design and goes to that address, that the board there starts from those throws, and that replaying them makes the same thread. That the gallery, its stars and Your boards are the same after reopening, and that an unchanged thread makes the same design again.

**The gallery says of a challenge's design just what its board says, without replaying the link.**

- Proved: the gallery finds the very puzzle that each design's link opens, so long as the saved pictures are right and the missing ones have been made. Making, saving or dropping a picture keeps them right. Nothing checks a picture that was edited in storage, except that it fits its board.
- Checked by the compiler: away from a board's screen, throws are replayed only to make pictures. It's proved that a picture isn't made if there's one that can be used.
- Only tested: that the page gives those rules the right puzzles and designs, that the pictures reach storage and give up their room, and that the gallery is quick.

**Every made board that's played keeps the board's rules.**

- Proved: a layout has no faults exactly when it keeps the five rules above. A board that keeps them can be started: its thread can be laid, and its puck is on the cloth and clear of the pegs. The board that's played is the layout, at 500 units to the centimeter.
- Checked on every call: an id opens a made board only if that has no faults. The maker, links and Your boards all open a board by its id.
- Only tested: which pieces the maker marks and what it says, what counts as a character or a space, and that taps, drags, keys and fields make the layout that they should.

**A made board's link, designs and unfinished thread belong to exactly that board.**

- Proved: every board that keeps the rules is read back unchanged from its id, which depends on nothing that's saved. So no two boards share an id. A challenge is on the board that its design was woven on.
- Checked on every call: a board has no second id.
- Proved: adding a board to Your boards changes nothing if it's listed, and otherwise puts just it at the place given. Removing one leaves the rest in order.
- Only tested: that the list reaches other tabs, that opening a link lists nothing, and that removing a board leaves all else.

**A link, a design or an unfinished thread always makes the same thread.**

- There's one exception. A puck that stopped exactly on the knot once couldn't leave it, and an unfinished thread that was stuck there comes back with its later throws flown. A stuck thread had no wraps, so it was never a design or a link that opened.
- Only tested: replay.tests records what five links and a saved draft make, a checksum of 360 throws on each built-in board and on Kite, and one of throws from just beside the knot. The checksums are of native code, and `stet test --js site/src/replay.tests` tries them as JavaScript.

It's also proved that a design is refused a link exactly when it has over 200 throws, and that a moving puck slows at every tick. A proof says nothing about a call that panics or never ends, and it's only tested that pulling the thread taut does neither.

Everything else is only tested: the swings and bounces, that every pattern can be matched, the pictures, saving, links, and what the page shows. No test listens to the sounds.

## The code

    stet run --watch    # serves the page, and follows your edits
    stet test
    stet prove
    stet release        # writes site/dist; the host has to answer every path with index.html

The page's code is in site/src.

- **The thread.** Its rules build up through `geometry`, `strand`, `pegs`, `thread`, `flight`, `game` and `bench`. `sides` defines a thread's side of a peg for the claims, `wraps` compares lists, and `weave` draws a thread from its list.
- **Puzzles.** `catalog` has the built-in boards, `challenge` writes and replays links, and `next_pattern` chooses what to offer next.
- **How what's saved may change.** `gallery`, `drafts`, `board_list` and `pictures` have the rules, as plain functions. `waiting` holds a change that isn't stored, `lists` merges two tabs' lists, and `gaps` remembers where removed things belong. The claims in `app` say who may make each change.
- **Saving.** `saved_gallery`, `saved_drafts` and `saved_boards` make the changes, and `saved` stores them or keeps them waiting. `saved_pictures` stores the pictures.
- **Playing.** `session` holds a board's state, and `play` is its screen, which is made of `brief`, `slingshot`, `tally`, `controls` and `result`. `keys` has the shortcuts, and `unpicking` asks before a thread is given up.
- **Made boards.** `plan` is a layout, `faults` has its rules, and `made` writes and reads its id. `making` holds the maker's state, and `maker` and `plan_hoop` draw it.

Most tests are named after their module. Those of a rule that spans modules are named after the rule: `throwing`, `knot`, `coils`, `finishing`, `unfinished_threads`, `reopening`, `putting_back`, `full_storage`, `unreadable` and `replay`. The tests share `samples` for boards and throws, `helpers` for driving the page, and `storage_helpers` for what the browser has stored.

solver/solver.stet finds the solutions that set par. Solutions, unfinished threads and shared links are all lists of throws, so a change to `flight`, to the thread or to a board changes what they make. replay.tests then fails, and says what to do.

The page uses Stet's look, icons, dialog, toasts, tooltips and shortcuts. It leaves out extra/undo, since the game already keeps its list of throws and has no redo, and tabs, since each screen has its own address. The maker leaves out extra/sortable, which orders a list, and extra/zoomable and extra/gestures, which make one motion of all the fingers, where a second finger mustn't move the piece that's held.
