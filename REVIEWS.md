# Reviews

The bugs in both of these have since been mended, and README.md has the answers to their questions.

## 2027-01-08, of 1e84d34

I drove the released page in Chromium. A throw is written as direction-power, and each input starts in a browser with nothing saved.

These gave right answers:

- Weave on, for a pattern, a free board, a made board and a challenge: by mouse and keyboard, pressed twice, with Back during its question, and at 360 pixels wide.
- Oddly spelled links, odd names, and odd numbers in the maker. Saves that were cut short, damaged twice, or cleared under an open tab.
- 150,000 throws as native code, many along rows of pegs. None panicked or left the cloth, and every picture lay where its thread did.
- Large input. A design of 1,000 throws on 12 pegs reopens in 3 s, and a gallery of 1,000 designs opens in 1.4 s.

I found no bug in the thread, in matching or in stars.

### Bugs, worst first

**1. After one failed save, a tab can stop saving throws though there's room, and show no warning.**

- Input: on /play/free-wheel, throw 55-20. Fill the browser's storage, and throw 135-1, which says "Your changes couldn't be saved on this device." Free the storage. In a second tab, throw 159-3 on /play/snail. Back in the first, dismiss the notice, throw 135-1 three times, and reload.
- Right answer: 5 throws, as there are without the second tab, or else a warning at the throws that aren't saved. README.md says "A throw is saved as it's made" and "Nothing that a player weaves is lost". It says that such a tab needs a reload only for Your boards, and here the reload is what loses the work.
- What it did: it showed 5 throws and no warning, and 1 throw after the reload. Other boards in that tab go unsaved too. A Kite design of 10-60, reopened there and woven on by 180-60, had 0 throws after a reload. Weave on gave no warning either, though README.md says that it does when it can't store the thread.

**2. Start over unpicks throws that it didn't ask about.**

- Input: on /play/snail, throw 159-3 three times, and press Start over. Leave its question open. In a second tab on that board, throw 159-3 twice more. Back in the first, press Unpick them.
- Right answer: the two new throws stay, or the page asks again, as Weave on does. The player agreed to lose 3 throws, and there's no way to get any back.
- What it did: the question still said "Your 3 throws will be unpicked.", and all 5 were erased, in both tabs.

**3. Undoing two removals, the earlier one first, swaps them.**

- Input: have Crab, Kite and Owl in Your boards, in that order. Remove Crab, and then Kite. Press Undo on Crab's message, and then on Kite's.
- Right answer: Crab, Kite, Owl. The ticket for made boards (946ceaf) has the list newest first, and says that Undo puts a board "back in its place".
- What it did: Kite, Crab, Owl, also after a reload. The gallery does the same: First Catch, Snail, Wheel became Snail, First Catch, Wheel. Undoing the later removal first is right in both.

### For the owner to decide

- Should the warning stay for as long as throws aren't being saved? While storage stays full, dismissing it once silences it for later throws and for Weave on, and a reload loses those.
- Should a tab whose design couldn't be stored need a reload? If another tab has kept a design since, Tie off goes on saying "this browser couldn't save it", though there's room. It works after a reload, which neither the page nor README.md tells the player.
- Should Start over ask about one or two throws? It unpicks them at once, while Weave on asks about even one.
- Should unfinished threads be listed somewhere? One on a challenge, or on a board that isn't in Your boards, can't be reached without its link once that puzzle's last design is removed.
- Should Weave on check a design that was edited in storage? As README.md says, it doesn't: one whose picture had two wraps opened with none, and no warning.

## 2027-01-08, of 89c6432

A second review of the same code, which looks where the first didn't. I drove the released page in Chromium, and searched for odd throws as native code. Inputs are written as above.

These gave right answers:

- 324,000 random throws on the patterns and on made boards. None bounced off bare cloth, or bounced over 25 times.
- A coil of 38 laps, as a link and as an unfinished thread. Links of 200 throws on its board opened within 1.5 s.
- Double clicks on Tie off, Weave on, Start over and a board's Remove. A pull that's let go outside the hoop, or interrupted by Space or the right button. Keys while a dialog is open.
- Back during Start over's question, a match that lands behind it, history between two makers or two made boards, and coming back from another site after a second tab has thrown.
- Editing a number in the maker a key at a time, a name typed by an input method, and names with control characters.
- Copying links over plain HTTP, and with the clipboard denied. Play with storage blocked, and cut saves with no room to set them aside.

### Bugs, worst first

**1. A puck that stops exactly on the knot can't be thrown again.**

- Input: on /play/star, throw 45-8 and then 220-2, which winds all of the thread in. Then throw anything, such as 0-100. First Catch does the same after 174-49 and 216-1, and Ring after 315-50 and 119-6.
- Right answer: the puck flies off, and lets thread out. SPEC.md says "Wherever it stops, the next throw begins", and README.md says that the thread "lets the puck go wherever it can". All 134 cm are spare, and nothing is in the way.
- What it did: the puck stayed where it was, by the sliders, by a pull and after a reload. Each throw was still counted, and the page went on saying "Next, wrap D clockwise." As native code, none of the 36,000 possible throws moves it, while 35,844 move a puck that's 0.02 mm away.
- It's rare, since the stop has to be exact, but I found such a pair of throws on 9 of the 15 built-in boards. Undoing back past that stop frees the puck.

**2. Undo puts a removed design or board in the wrong place, if another has been added meanwhile.**

- Input: match First Catch with 0-60. On Snail, throw 159-50, and tie off. Remove First Catch's design. While its message is showing, go to Wheel, throw 55-20, tie off, and press Undo.
- Right answer: Wheel, Snail, First Catch. The gallery is newest first, and Undo puts a design back in its place.
- What it did: Wheel, First Catch, Snail, also after a reload. Your boards does the same: with Crab, Kite and Owl, removing Kite, saving My board and pressing Undo gave My board, Kite, Crab, Owl.
- This is like the first review's bug 3, but it takes only one removal, so a fix for that should be tried on this too.

### For the owner to decide

- Should the gallery mark a design that couldn't be stored? With storage blocked, Tie off says that it couldn't save, but the gallery then says "1 design, kept in this browser.", and is empty after a reload.
- Should a reload at `/` stay on the board that's being played? Match First Catch there, press Weave on, throw and reload, and it shows Snail with 0 throws. The page doesn't say that the thread is at /play/first-catch.
- Should a narrow screen show the newest wraps? At 360 pixels, Yours shows the first 8 of 20, has no scroll bar, and doesn't follow a throw. Compass Rose's last wanted wrap is also partly cut off.
- Is it all right that two tabs saving at once can lose a throw? README.md names this gap for Your boards and the gallery, and it holds for throws too, even on different boards. I saw it only with scripted throws at most 1 ms apart, or from a tab that a script kept busy, so a player is unlikely to meet it.
