# Reviews

## 2027-01-09, of d8cc28d

I played the served page in Chromium, by mouse, keys and emulated touch. Stacks are listed from the bottom up.

These showed nothing wrong:
- About 1,000 random steps in two tabs on one cheese, with reloads and 79 presses of Start again. The tabs and the save agreed, Undo brought everything back, and no hint, wrong join, rosette or time was forgotten.
- Double presses of Start again and Stack it, other moves in the middle of a drag in the stack, odd addresses, and full storage, which gives a warning.
- Every wrong join between two cut faces, in all 3,996 cheeses. The closest, in Mild No. 431, still has a hole whose rim is off by 3.6% of the cheese's radius.

I also tried six stages of a Vintage in 27 window sizes, which showed only bug 2. I tried no real phone, and didn't listen to the sound.

### Bugs

**1. Pressing the front of a stacked slice's rim picks up the slice below it.**

- Input: on a 390 by 844 touch screen, open Mild No. 7 and stack E, C and B. In the stack's panel, tap the middle of the top slice's red rim. Then press Take off.
- Right answer: "Slice B over slice C", and then B comes off. README.md says "Click a slice in the stack to change it", and the tap is well inside B's picture.
- What it did: "Slice C over slice E", and then C came off, leaving E, B.

It's the same with a mouse. At 1366 by 768, stack H, K and D in Vintage No. 7, and click the middle of D's rim: "Slice K over slice H". Dragging down from that point moves K, and not D. A click on the middle of the bottom slice's rim does nothing.

This much of what can be seen of an inner slice belongs to another slice's button:

| Window | Stack | Share |
|-|-|-|
| 390 by 844, and 844 by 390 | three of a Mild | 38% |
| 1366 by 625 | eleven of a Vintage | about 40% |
| 1366 by 768 | eleven of a Vintage | about 17% |
| 1920 by 950 | eleven of a Vintage | about 10% |

**2. The board is under its promised size in a small desktop window.** This one is slight.

- Input: open Vintage No. 7 at 640 by 360, in a browser whose scroll bars take up room.
- Right answer: README.md says that in any such window "The board is at least 224 pixels across from 640 by 360 up".
- What it did: the board is 219 pixels across. With a phone's scroll bars it's 226.

### For the owner to decide

README.md allows each of these, but they could hurt a player.

1. **Only looking at cheeses can drop a nearly finished one, with no warning.** Stack eleven slices of Vintage No. 7. Then pick up one slice in each of 24 other Vintages, and stack nothing. No. 7 now opens scattered, while 24 games with nothing stacked are kept. Should those go first?
2. **A fresh start that isn't saved can be overwritten.** Stack E, C, B in Mild No. 7, with a second tab open on it. Play 24 other cheeses in a third tab, and then press Start again in the first. The second tab doesn't follow, though the ticket says that it does. Pick up a slice there, and the first tab goes back to E, C, B, with Undo disabled.
3. **A cheese that has won and is started again isn't a fresh game.** Win gold in Mild No. 7, press Start again and take five hints. The prize is still gold, "Right first time, with no hints." If it's left with three stacked instead, nothing on the first screen leads back to it. This is README.md's open question.
4. **Start again can be undone only until the cheese is left.** Stack four slices, press Start again, then New cheese, and then the browser's Back. Undo is disabled, and the stack is gone for good. The ticket relies on Undo in place of asking.
