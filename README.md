# Put the Cheese Back

A sliced cheese has rolled down a hill and come apart. Restack it by its holes: each hidden bubble is a circle that grows and shrinks from one cut to the next. When the last slice is on, a lamp shines through the cheese and shows its bubbles, round where you were right and sheared where you weren't.

It's a web page that draws on 2D canvases, written in Stet. Stet's pages are experimental, and this one has been tried only in Chromium.

    stet run --watch       # serves it at http://127.0.0.1:8080
    stet test --scripts    # runs the tests, which need Chromium
    stet prove             # proves the claims
    stet release           # writes the site to site/dist

## An open question

A tab drops a move if another tab has just played on with the same cheese. If that tab left the slices as they were, as when it only judged them, the dropped move still counts for Undo and Redo, unless it was a hint or Start again. Should a dropped move never count?

## How to play

1. Choose a cheese, of 5, 7, 9 or 12 slices. In the two smaller ones, a hole lights up when it meets its match.
2. Click a slice to hold it over the stack. You see through it to the holes below, which are blue.
3. Drag to turn it, and flip it, until each dark ring on its underside fits a blue hole. Then stack it. A slice turns in 24 notches. With nothing in hand, a finger that slides over the board only scrolls the page, as it does elsewhere. A tap or a click there picks up the top slice, and a mouse can turn it in the same drag.
4. Click any part of a slice that shows in the stack to change it, or drag it or its handle to move it. A finger has to rest on a slice before dragging it. Turning a slice carries those above it too. If you began in the middle, turn the stack over to build on its other end.
5. To keep slices together for later, set them aside. With a stacked slice in hand, that lifts it and all above it on to the grass as a pile, and lets go. Otherwise it lifts the whole stack, even from under the lamp, and whatever is in hand stays there. One slice alone is just a loose slice.
6. For a clean start on the same cheese, press Start again, beside Turn the stack over. Every slice goes back to its own place on the grass, lying as it first did, and nothing is in hand. It doesn't ask, and it has no key. Undo takes it back, but only until the cheese is left or reloaded. It's disabled while the slices already lie that way, even if one is in hand.

A pile lies in the place of its earliest letter, shows its top face and its count, and is named from the bottom up, as in "Pile B-D-A". It's picked up whole, and handled like one thick slice, so a flip reverses its order. To change a pile or take it apart, stack it. A pile may have wrong joins, and the lamp never judges one. Nothing gives them away until the lamp has shown a wrong join in that game, and from then on a pile that has one is marked.

Right first time wins gold, mended wins silver, and a hint makes it bronze. A hint makes one join, and brings along any slices that you've rightly joined to the one it moves. If it takes them out of a pile, what was below them stays on the grass as one pile, and what was above as another. Once the lamp has shown a wrong join, wrong joins stay marked in the stack. A cheese is judged whenever the lamp is on, which includes opening a game that was left with every slice stacked. A second tab that's already open only follows the first, and never judges for it. It keeps the first rosette that it wins. Start again moves only the slices, so the clock runs on, and a hint, a wrong join or a rosette still counts. A cheese that has won can be restacked, but can't win again.

Each pick-up and each move adds to the clock, and saves it. It adds the time since the last of them in any tab, or since this tab opened the cheese if that's later, up to two minutes. The time between the last of them and leaving or reloading is a break, and isn't counted. A tab that hears late of another's play, as a frozen one does, counts from when it hears. Pressing the slice or the pile that's already in hand isn't a pick-up, and a pick-up is no step for Undo.

There are 999 cheeses of each level, and each has its own address to share. That opens the saved game if there is one, so a cheese that has won opens finished, unless it has since been taken apart or started again. The browser keeps 24 games, which always include the latest of each level, and the best result for each level. A game is half done if it has no rosette, and has a slice stacked or a pile. Playing a 25th drops one of the others, with no warning: the oldest that isn't half done, or if they all are, the oldest. A level's card carries on its latest game, unless that has won. Every other half-done game is listed under the cards, the one played last first. Both say how many slices are in piles, if any are. Picking up a slice counts as playing, except in a cheese that has won.

Start again is saved like any move, and the first screen then treats it as any game with nothing stacked. There's one exception, so that it never costs another cheese its game. If play in another tab has pushed this game out of the 24, the fresh start isn't saved until the next pick-up or move. A reload still opens it scattered.

Games are saved together. So if slices are picked up or moved in two tabs within a few milliseconds, one tab can lose its move, its Undo and the slice in its hand.

Where a press changes the screen or scrolls the page, a double press does just what one press does. That includes New cheese, the help, and a button that the lamp replaces. A double press on the board flips the slice. Quick presses of a button that stays where it is all count, even if one of them turns the lamp on or off, as Undo can.

If the browser's graphics are reset, every picture comes back by itself once it has recovered.

The ? button lists the keys. Under the lamp, left and right turn the whole cheese.

On a phone held sideways, the board and its buttons stay in view while the grass and the stack scroll beside them. That's any window that's wider than it's high, under 1,024 pixels wide and under 480 high. With a phone's scroll bars, the board is at least 224 pixels across from 640 by 360 up, and shrinks to fit below that. There, and in any window under 896 pixels wide, the stack has no empty outlines, and is only as tall as its slices.

## Known limits

- Mute doesn't stop a tune that has already been set going.
- A browser that's killed can lose its latest moves, up to about a minute of them.
- Undo lasts only until the cheese is left or reloaded, even after Start again.
- A second tab doesn't follow a fresh start that wasn't saved, and can overwrite it.
- Where scroll bars take up room, the board is 219 pixels across in a window of 640 by 360.
- A narrow phone cuts the cheese's name short, and no phone says that a hint costs the gold.

## The rules that it keeps

**Proved**

The proofs cover the rules in site/src/rules/, and not the page that uses them. So it's only tested that each button and key makes the right move, and that the result is drawn and saved. Unless a rule says so, its proof doesn't rule out a panic.

- Holes are true cross sections. Straight from the knife, a face has one hole for each bubble that crosses it, of exactly the right size and in the right place, and no others. Each notch carries the holes 15 degrees clockwise, and a flip swaps the faces and mirrors them from top to bottom.
- Every slice is there exactly once, in the stack, in one pile or loose, after any moves. A pile has at least two slices, and lies in the place of its earliest letter.
- A stacked slice is compared with the one under it, and a slice from the grass with the top of the stack.
- The holes fix every join. Two slices that fit have the very same holes where they touch, and at least five of them. Nothing fits on wax. On any other face, a wrong slice, turn or facing leaves at least three holes with no match. Two holes match if they're within 7 degrees around the cheese, within a twentieth of its radius in or out, and neither has over one and a half times the other's area.
- A stack counts as solved if it's the whole cheese, at any turn, upright or upside down, and not otherwise.
- Turning a stacked slice carries just those above it, and can mend or spoil only the join under it. Turning the whole stack over mends or spoils none.
- Setting aside, stacking, turning or flipping a pile never mends or spoils a join inside it. Setting aside and stacking keep its slices in their order and as they lie. Turning or flipping moves all of it and nothing else, and a flip reverses its order.
- Starting again leaves every slice loose in its own place, lying exactly as in a new game of that cheese, and changes nothing else about the game. It's allowed exactly when there's a stack or a pile, or some slice lies otherwise.
- A pile is marked exactly when it has a wrong join and the lamp has shown one in that game.
- Hints finish the cheese from any muddle. Each one leaves more slices rightly joined at the bottom of the stack, and parts no right join, in the stack or in a pile. Working one out never panics or hangs. That the game then takes the hint's moves is only tested.
- Wrong joins appear as sheared bubbles. Behind every hole in the stack there's a bubble, which is sheared off at a wrong join, and carries on through a right one. None is sheared anywhere else, except at the top or the bottom of the stack. A full stack has a sheared bubble exactly when it isn't solved, even if its only wrong join is wax on wax. A solved one has each bubble once, round and at its full size. Working out the bubbles never panics or hangs.
- A whole cheese under the lamp has won its rosette, however the lamp came on, and any other stack under it is remembered as wrong. Only a solved stack wins. It's bronze if a hint was taken, and otherwise silver if the lamp had shown a wrong join, and otherwise gold. No move forgets a hint or a wrong join, or changes a rosette or its time.
- Until the rosette is won, the clock adds each stretch of play, up to two minutes at a time, for its first 46 days. Measuring those stretches is only tested.
- Saving a game counts its win toward the best result, and never loses, worsens or makes up a best result.
- Saving a game drops or changes no other, unless it would be the 25th. Even then, it never drops the one that another level's card offers. It drops a half-done game only if each game that's kept is half done too, or is the latest of its level. It's only tested that just one game is dropped, and that it's the oldest of those that may go.
- Every saved game that's half done is offered on the first screen, by its level's card or by the list, and not by both. The list has nothing else. It's only tested that a card offers the latest game, and that the list has the latest first.
- When a tab follows another, it takes that tab's game unchanged. Whether and when it follows is only tested.

**Checked as it runs**

- Each cheese is checked as it's made, for holes that fix every join. One that fails is thrown away.
- Saved games are checked as they're read, for having each slice of their cheese once, piles included. One that fails is left out.

**Only tested**

- The maker succeeds for all 3,996 cheeses. In each, the bubbles are apart and inside the rind, every bubble shows in at least two cuts, and at least three go right through each inner slice.
- Every label still gives the bubbles and the scatter that it was published with. They're compared with recorded digests, both as native code and as the page's JavaScript.
- A wrong stack has no bubbles beyond those that its holes call for.
- Each hint after the first slice adds a right join, and none takes a slice off the stack. Which slices a hint brings, and the piles that it leaves, are compared with a plain model, as is every other move.
- A damaged game or result costs none of the others.
- That the page shows and saves the rosette, including after a reload, from the first screen and in a second tab, and that Undo doesn't take back a hint.
- Start again lets go of what's in hand, and never pushes out another cheese's game. One Undo brings back every slice, and what was in hand.
- A tab that nobody touches never changes what's saved, and a move is dropped if another tab has already played on with that cheese. A pick-up there doesn't drop it. Picking up a slice never loses what another tab has saved.
- The clock counts every kind of pick-up and move, but no break, and no stretch of time twice in two tabs.
- No sound starts while Mute is on. A whole cheese gets the fanfare, and a wrong one gets the groan. The tests listen to the notes that the page asks for, and not to the browser playing them.
- With nothing in hand, a finger that slides over the game changes nothing and makes no sound, unless it's dragging a stacked slice.
- A double press never acts on what its first half brought into view. A slow script tries one on every control of every screen, by mouse and by emulated touch.
- A press on the stack goes to the slice that's painted there.
- Every picture on every screen comes back after a graphics reset, and the game is as it was. A script ends Chromium's GPU process to see that.
- All else that the page draws and does. Tests read pixels back from the slices, the piles' tops, the board and the lamp, and compare them with geometry that's worked out separately. They also cover dragging, touch, keys, Undo, saving, two tabs, screens from 320 pixels wide and phones held sideways. How thick a pile looks has only been checked in pictures.

## The code

- site/src/rules/ has the rules, with no page in them. Begin with piece.stet, bubble.stet and cheese.stet. Its geometry is in whole numbers, so a hole is never rounded before it's painted. sections.stet and symmetry.stet hold only proofs.
- site/src/paint/ paints the canvases. One that isn't painted in every frame needs `keep_painted`, or a graphics reset leaves it blank.
- site/src/play.stet has the game's state, and the files beside it are the views and their helpers. presses.stet stops the rest of a double press before any view hears it.
- test/ has scripts for what a page test can't bring about. They need node, and Chromium on the PATH or in CHROME_PATH. The one in slow/ is run by hand, as its first lines say.
- saved/ records the layout of saved games. They hold a cheese's label and not its bubbles, as links do, so the maker must go on making the same cheeses. A save from before piles has none. A page from before piles reads their slices as loose, and saves them that way.

It uses Stet's look, icons, dialog, toasts, tooltips and shortcuts, with extra/sortable for the stack and extra/undo. It leaves out extra/gestures and extra/zoomable, which pan and zoom but don't turn a dial. The lamp only needs a plain drag. The grass isn't a sortable list, since each slice keeps its place there.
