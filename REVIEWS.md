# Reviews

## 2027-01-09, of d8cc28d

I played the served page in Chromium, by mouse, keys and emulated touch. Stacks are listed from the bottom up.

These showed nothing wrong:
- About 1,000 random steps in two tabs on one cheese, with reloads and 79 presses of Start again. The tabs and the save agreed, Undo brought everything back, and no hint, wrong join, rosette or time was forgotten.
- Double presses of Start again and Stack it, other moves in the middle of a drag in the stack, odd addresses, and full storage, which gives a warning.
- Every wrong join between two cut faces, in all 3,996 cheeses. The closest, in Mild No. 431, still has a hole whose rim is off by 3.6% of the cheese's radius.

I also tried six stages of a Vintage in 27 window sizes, which showed only bug 2. I tried no real phone, and didn't listen to the sound.

### Bugs

**1. Pressing the front of a stacked slice's rim picks up the slice below it.**

- Input: on a 390 by 844 touch screen, open Mild No. 7 and stack E, C and B. In the stack's panel, tap the middle of the top slice's red rim. Then press Take off.
- Right answer: "Slice B over slice C", and then B comes off. README.md says "Click a slice in the stack to change it", and the tap is well inside B's picture.
- What it did: "Slice C over slice E", and then C came off, leaving E, B.

It's the same with a mouse. At 1366 by 768, stack H, K and D in Vintage No. 7, and click the middle of D's rim: "Slice K over slice H". Dragging down from that point moves K, and not D. A click on the middle of the bottom slice's rim does nothing.

This much of what can be seen of an inner slice belongs to another slice's button:

| Window | Stack | Share |
|-|-|-|
| 390 by 844, and 844 by 390 | three of a Mild | 38% |
| 1366 by 625 | eleven of a Vintage | about 40% |
| 1366 by 768 | eleven of a Vintage | about 17% |
| 1920 by 950 | eleven of a Vintage | about 10% |

**2. The board is under its promised size in a small desktop window.** This one is slight.

- Input: open Vintage No. 7 at 640 by 360, in a browser whose scroll bars take up room.
- Right answer: README.md says that in any such window "The board is at least 224 pixels across from 640 by 360 up".
- What it did: the board is 219 pixels across. With a phone's scroll bars it's 226.

### For the owner to decide

README.md allows each of these, but they could hurt a player.

1. **Only looking at cheeses can drop a nearly finished one, with no warning.** Stack eleven slices of Vintage No. 7. Then pick up one slice in each of 24 other Vintages, and stack nothing. No. 7 now opens scattered, while 24 games with nothing stacked are kept. Should those go first?
2. **A fresh start that isn't saved can be overwritten.** Stack E, C, B in Mild No. 7, with a second tab open on it. Play 24 other cheeses in a third tab, and then press Start again in the first. The second tab doesn't follow, though the ticket says that it does. Pick up a slice there, and the first tab goes back to E, C, B, with Undo disabled.
3. **A cheese that has won and is started again isn't a fresh game.** Win gold in Mild No. 7, press Start again and take five hints. The prize is still gold, "Right first time, with no hints." If it's left with three stacked instead, nothing on the first screen leads back to it. This is README.md's open question.
4. **Start again can be undone only until the cheese is left.** Stack four slices, press Start again, then New cheese, and then the browser's Back. Undo is disabled, and the stack is gone for good. The ticket relies on Undo in place of asking.

## 2027-01-09, second review, of eb8b09d

I played the release build in Chromium, served from a subfolder, and looked where the first review didn't. The code hasn't changed, so its two bugs still stand. Stacks are listed from the bottom up, and "rightly" means that each slice fits the one before it.

These showed nothing wrong:
- Playing and reordering the stack by keys alone, Caps Lock, keys while the help is open, and moving a slice by tapping its handle and then its place.
- Two fingers on the board, a long press, a touch that's cancelled, and double presses of Mend it and Done.
- Blocked storage, which gives a warning, five kinds of damaged save, a save from before piles, and a clean restart of the browser.
- Back and Forward among three cheeses, a page from the browser's cache, and a frozen tab, the last two while another tab played on.
- Dark mode, forced colors, reduced motion and 24-pixel text. None of 300 Vintages was slow to open, and memory was steady for 45 seconds under the lamp.

Touch was emulated, and I measured the sound's samples but didn't listen to them.

### Bugs

**1. A double click on the first screen, or a double tap in the stack, flips a stacked slice and saves it.**

- Input: at 1366 by 768, stack E, I, D rightly in Mature No. 7. Go to the first screen, and double-click the word "Mature" on its card.
- Right answer: the game opens as it was left. The player pressed only the card, and hadn't yet seen the board.
- What it did: it opened with "Slice D over slice I", and D flipped. A right join is now wrong, and that's saved. The same happened at 1366 by 650, 1440 by 790 and 1920 by 950, and by touch at 844 by 390 and 667 by 375.

It happens in the stack's panel too, and there I followed it to the prize.

- Input: on a 390 by 664 touch screen, stack E, I, D, F, A, H rightly in Mature No. 7. Scroll to the foot of the page, and double-tap slice A in the stack. Press Done, and stack G, B, C rightly.
- Right answer: gold, as with a single tap. On a laptop, a double click there only picks the slice up.
- What it did: the page jumped to its top and flipped A, and later the lamp said "2 joins are wrong". Mending that won silver. Three of those six slices flip this way, and five of them at 375 by 548. So does H with a mouse, in a window of 683 by 650.

Undo mends either one if the player notices. But in a Mature, the words above the board are the same for a right join and a wrong one.

**2. After the browser's graphics are reset, the slices are invisible.**

- Input: with canvases drawn by the GPU, stack E and C in Mild No. 7, and pick up B. Then end the browser's GPU process, which stands in for a driver's reset. I used DevTools' `Browser.crashGpuProcess`, with SwiftShader as the GPU.
- Right answer: the pictures come back, since the browser restored all six canvases. The game can't be played without them.
- What it did: the board, the grass and the stack showed no cheese, only letters. Picking up D and turning it brought back the board and D, while A, B, C and E stayed blank. A reload brings them all back, but loses Undo.

**3. On a touch screen, a game that begins with a drag is silent, and then gives one loud crack.**

- Input: on a 390 by 844 touch screen, stack E and C in Mild No. 7, and reload. Before any tap, drag once round the board. Then tap Turn right.
- Right answer: that tap gives one tick, which peaks at 0.047 of full scale. A browser may keep the drag silent, but its ticks shouldn't come later.
- What it did: the tap played all 25 ticks at once. They peaked at 1.18, which is past full scale, and four times the thud of stacking a slice.

**4. Mute doesn't stop the fanfare.** This one is slight.

- Input: finish Mild No. 7 rightly, and press Mute a quarter of a second after the last Stack it, before the tune has begun.
- Right answer: silence. README.md says "Mute silences every sound."
- What it did: with Mute shown as on, the fanfare played at its full volume, for about a second.

### For the owner to decide

1. **On a phone, nothing says that a hint costs the gold.** Hint is a bare light bulb beside Undo. One tap makes the prize bronze for good, and shows no tooltip. The ? button's page never mentions gold or bronze.
2. **A swipe that was meant to scroll can spoil a join.** At 390 by 664, stack E, I, D rightly in Mature No. 7. With nothing in hand, swipe 150 pixels up the right of the board, as if to reach the stack. The page stays put, and D is picked up, turned six notches and saved. README.md doesn't say that the board takes hold of the top slice.
3. **If the browser is killed, the latest moves are lost.** I stacked E and I in Mature No. 7, waited 12 seconds, stacked D, F and A, and killed Chromium a second later. It reopened with E and I. README.md says that a move "is saved at once", and Stet's guide says that up to a minute can be lost this way.
4. **A narrow phone hides which cheese this is.** On a touch screen 320 pixels wide, "Vintage No. 7" reads "Vi…". At 360, "Vintage No. 777" is still cut short.
