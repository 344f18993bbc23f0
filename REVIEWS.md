# Reviews

## 2027-01-08, of 1e84d34

I drove the released page in Chromium. A throw is written as direction-power, and each input starts in a browser with nothing saved.

These gave right answers:

- Weave on, for a pattern, a free board, a made board and a challenge: by mouse and keyboard, pressed twice, with Back during its question, and at 360 pixels wide.
- Oddly spelled links, odd names, and odd numbers in the maker. Saves that were cut short, damaged twice, or cleared under an open tab.
- 150,000 throws as native code, many along rows of pegs. None panicked or left the cloth, and every picture lay where its thread did.
- Large input. A design of 1,000 throws on 12 pegs reopens in 3 s, and a gallery of 1,000 designs opens in 1.4 s.

I found no bug in the thread, in matching or in stars.

### Bugs, worst first

**1. After one failed save, a tab can stop saving throws though there's room, and show no warning.**

- Input: on /play/free-wheel, throw 55-20. Fill the browser's storage, and throw 135-1, which says "Your changes couldn't be saved on this device." Free the storage. In a second tab, throw 159-3 on /play/snail. Back in the first, dismiss the notice, throw 135-1 three times, and reload.
- Right answer: 5 throws, as there are without the second tab, or else a warning at the throws that aren't saved. README.md says "A throw is saved as it's made" and "Nothing that a player weaves is lost". It says that such a tab needs a reload only for Your boards, and here the reload is what loses the work.
- What it did: it showed 5 throws and no warning, and 1 throw after the reload. Other boards in that tab go unsaved too. A Kite design of 10-60, reopened there and woven on by 180-60, had 0 throws after a reload. Weave on gave no warning either, though README.md says that it does when it can't store the thread.

**2. Start over unpicks throws that it didn't ask about.**

- Input: on /play/snail, throw 159-3 three times, and press Start over. Leave its question open. In a second tab on that board, throw 159-3 twice more. Back in the first, press Unpick them.
- Right answer: the two new throws stay, or the page asks again, as Weave on does. The player agreed to lose 3 throws, and there's no way to get any back.
- What it did: the question still said "Your 3 throws will be unpicked.", and all 5 were erased, in both tabs.

**3. Undoing two removals, the earlier one first, swaps them.**

- Input: have Crab, Kite and Owl in Your boards, in that order. Remove Crab, and then Kite. Press Undo on Crab's message, and then on Kite's.
- Right answer: Crab, Kite, Owl. The ticket for made boards (946ceaf) has the list newest first, and says that Undo puts a board "back in its place".
- What it did: Kite, Crab, Owl, also after a reload. The gallery does the same: First Catch, Snail, Wheel became Snail, First Catch, Wheel. Undoing the later removal first is right in both.

### For the owner to decide

- Should the warning stay for as long as throws aren't being saved? While storage stays full, dismissing it once silences it for later throws and for Weave on, and a reload loses those.
- Should a tab whose design couldn't be stored need a reload? If another tab has kept a design since, Tie off goes on saying "this browser couldn't save it", though there's room. It works after a reload, which neither the page nor README.md tells the player.
- Should Start over ask about one or two throws? It unpicks them at once, while Weave on asks about even one.
- Should unfinished threads be listed somewhere? One on a challenge, or on a board that isn't in Your boards, can't be reached without its link once that puzzle's last design is removed.
- Should Weave on check a design that was edited in storage? As README.md says, it doesn't: one whose picture had two wraps opened with none, and no warning.
