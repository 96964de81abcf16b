# Put the Cheese Back

This is a puzzle game for a web browser. A sliced cheese has rolled down a hill and come apart, and you restack it by its holes. Each hidden bubble is a circle that grows and shrinks from one cut to the next, which tells you the slices' order, turn and facing. When the last slice is on, a lamp shines through the cheese and shows its bubbles, round where you were right and sheared where you weren't.

The page draws on 2D canvases, and is written in Stet. Stet's pages are experimental, and this one has been tried only in Chromium. It has a few [known limits](#known-limits), and [one open question](#an-open-question) for its owner.

## Run it

You need Stet, and node 22.15 or later. Run these commands in this folder.

    stet run --watch       # serves the page at http://127.0.0.1:8080
    stet test --scripts    # runs the tests, which need Chromium
    stet prove             # proves the claims
    stet release           # writes the site to site/dist

## Make your first join

1. Run `stet run --watch`, and open <http://127.0.0.1:8080/?cheese=mild-7>. This is Mild No. 7, and the heading says "Pick up a slice". If you've played it before, press Start again.
2. Click slice E on the grass. It's an end of the cheese, and its wax is already down. The heading says "Slice E on the board".
3. Press Stack it. The heading says "Slice E is on top".
4. Click slice C. The heading says "Slice C over slice E", and under it is "0 of 7 holes meet. Drag to turn it, flip it, or try another."
5. Press Flip, and then press the left arrow key nine times. The holes turn green, and the page says "All 7 holes meet. It fits!"
6. Press Stack it. The heading says "Slice C is on top", and the stack says "2 of 5".

That's one right join. From the bottom up, the whole cheese is E, C, B, D, A.

## How to play

1. Choose a level. A Mild has 5 slices, a Nutty 7, a Mature 9 and a Vintage 12. In a Mild or a Nutty, a hole lights up when it meets its match.
2. Click a slice to hold it over the stack. You see through it to the holes below, which are blue.
3. Drag to turn it, and flip it, until each dark ring on its underside fits a blue hole. Then stack it.
4. Click a slice in the stack to change it, or drag it to another place. If you began in the middle, turn the stack over to build on its other end.
5. To keep slices together for later, set them aside as a pile. If you're stuck, take a hint or start again.
6. Stack every slice, and the lamp judges the cheese, which is right either way up. You win a gold rosette if it's right first time, silver if you had to mend it, and bronze if you took a hint.

Your games are saved in the browser as you play. The ? button lists the keys.

## What is proved and what is only tested

The proofs cover the rules in site/src/rules/, and not the page that uses them. So it's only tested that each button and key makes the right move, and that the result is drawn and saved. Unless a rule says so, its proof doesn't rule out a panic.

### Proved

These rules are about the cheese.

- Holes are true cross sections. Straight from the knife, a face has one hole for each bubble that crosses it, of exactly the right size and in the right place, and no others. Each notch carries the holes 15 degrees clockwise, and a flip swaps the faces and mirrors them from top to bottom.
- The holes fix every join. Two slices that fit have the very same holes where they touch, and at least five of them. Nothing fits on wax. On any other face, a wrong slice, turn or facing leaves at least three holes with no match. Two holes match if they're within 7 degrees around the cheese, within a twentieth of its radius in or out, and neither has over one and a half times the other's area.
- A stack counts as solved if it's the whole cheese, at any turn, upright or upside down, and not otherwise.
- Wrong joins appear as sheared bubbles. Behind every hole in the stack there's a bubble, which is sheared off at a wrong join, and carries on through a right one. None is sheared anywhere else, except at the top or the bottom of the stack. A full stack has a sheared bubble exactly when it isn't solved, even if its only wrong join is wax on wax. A solved one has each bubble once, round and at its full size. Working out the bubbles never panics or hangs.

These are about the moves.

- Every slice is there exactly once, in the stack, in one pile or loose, after any moves. A pile has at least two slices, and lies in the place of its earliest letter.
- A stacked slice is compared with the one under it, and a slice from the grass with the top of the stack.
- Turning a stacked slice carries just those above it, and can mend or spoil only the join under it. Turning the whole stack over mends or spoils none.
- Setting aside, stacking, turning or flipping a pile never mends or spoils a join inside it. Setting aside and stacking keep its slices in their order and as they lie. Turning or flipping moves all of it and nothing else, and a flip reverses its order.
- Starting again leaves every slice loose in its own place, lying exactly as in a new game of that cheese, and changes nothing else about the game. It's allowed exactly when there's a stack or a pile, or some slice lies otherwise.
- A pile is marked exactly when it has a wrong join and the lamp has shown one in that game.
- Hints finish the cheese from any muddle. Each one leaves more slices rightly joined at the bottom of the stack, and parts no right join, in the stack or in a pile. Working one out never panics or hangs. That the game then takes the hint's moves is only tested.

These are about rosettes and saved games.

- A whole cheese under the lamp has won its rosette, however the lamp came on, and any other stack under it is remembered as wrong. Only a solved stack wins. It's bronze if a hint was taken, and otherwise silver if the lamp had shown a wrong join, and otherwise gold. No move forgets a hint or a wrong join, or changes a rosette or its time.
- Until the rosette is won, the clock adds each stretch of play, up to two minutes at a time, for its first 46 days. Measuring those stretches is only tested.
- Saving a game counts its win toward the best result, and never loses, worsens or makes up a best result.
- Saving a game drops or changes no other, unless it would be the 25th. Even then, it never drops the one that another level's card offers. It drops a half-done game only if each game that's kept is half done too, or is the latest of its level. It's only tested that just one game is dropped, and that it's the oldest of those that may go.
- Every saved game that's half done is offered on the first screen, by its level's card or by the list, and not by both. The list has nothing else. It's only tested that a card offers the latest game, and that the list has the latest first.
- When a tab follows another, it takes that tab's game unchanged. Whether and when it follows is only tested.

### Checked as the page runs

- Each cheese is checked as it's made, for holes that fix every join. One that fails is thrown away.
- Saved games are checked as they're read, for having each slice of their cheese once, piles included. One that fails is left out.

### Only tested

- The maker succeeds for all 3,996 cheeses. In each, the bubbles are apart and inside the rind, every bubble shows in at least two cuts, and at least three go right through each inner slice.
- Every label still gives the bubbles and the scatter that it was published with. They're compared with recorded digests, both as native code and as the page's JavaScript.
- A wrong stack has no bubbles beyond those that its holes call for.
- Each hint after the first slice adds a right join, and none takes a slice off the stack. Which slices a hint brings, and the piles that it leaves, are compared with a plain model, as is every other move.
- A damaged game or result costs none of the others.
- The page shows and saves the rosette, including after a reload, from the first screen and in a second tab. Undo doesn't win back the gold that a hint has cost.
- Start again lets go of what's in hand, and never pushes out another cheese's game. Until the cheese is left or reloaded, one Undo brings back every slice, and what was in hand.
- A tab that nobody touches never changes what's saved, and a move is dropped if another tab has already played on with that cheese. A pick-up there doesn't drop it. Picking up a slice never loses what another tab has saved.
- The clock counts every kind of pick-up and move, but no break, and no stretch of time twice in two tabs.
- No sound starts while Mute is on. A whole cheese gets the fanfare, and a wrong one gets the groan. The tests listen to the notes that the page asks for, and not to the browser playing them.
- With nothing in hand, a finger that slides over the game changes nothing and makes no sound, unless it's dragging a stacked slice.
- A double press never acts on what its first half brought into view. A slow script tries one on every control of every screen, by mouse and by emulated touch.
- A press on the stack goes to the slice that's painted there.
- After the browser's graphics are reset, every picture on every screen comes back by itself, and the game is as it was. A script ends Chromium's GPU process to see that.
- Everything else that the page draws and does is only tested too. Tests read pixels back from the slices, the piles' tops, the board and the lamp, and compare them with geometry that's worked out separately. They also cover dragging, touch, keys, Undo, saving, two tabs, screens from 320 pixels wide and phones held sideways. How thick a pile looks has only been checked in pictures.

## The finer rules

### The board and the stack

A slice turns in 24 notches, and a stacked one carries those above it. A double press on the board flips the slice. Under the lamp, the left and right keys turn the whole cheese.

With nothing in hand, a tap or a click on the board picks up the top slice, and a mouse can turn it in the same drag. A finger that slides there only scrolls the page.

A press on any part of a slice that shows in the stack picks up that slice. It can be dragged from there or by its handle, though a finger has to rest on the slice first.

### Piles

With a stacked slice in hand, Set aside lifts it and all above it on to the grass as a pile, and lets go. Otherwise it lifts the whole stack, even from under the lamp, and whatever is in hand stays there. One slice alone is just a loose slice.

A pile lies in the place of its earliest letter, shows its top face and its count, and is named from the bottom up, as in "Pile B-D-A". It's picked up whole and handled like one thick slice, so a flip reverses its order. To change a pile or take it apart, stack it.

### The lamp, hints and rosettes

A cheese is judged whenever the lamp is on, which includes opening a game that was left with every slice stacked. It keeps the first rosette that it wins, so it can be restacked but can't win again.

The lamp never judges a pile. Nothing is marked until the lamp has shown a wrong join in that game. From then on, each wrong join in the stack is marked, and so is each pile that has one.

A hint makes one join, and brings along any slices that you've rightly joined to the one it moves. If it takes them out of a pile, what was below them stays on the grass as one pile, and what was above as another.

### Undo and Start again

Each move that changes the slices is one step for Undo, and turns that follow one another are a single step. A pick-up is no step.

Start again puts every slice back in its own place on the grass, lying as it first did, and leaves nothing in hand. It's disabled while the slices already lie that way, even if one is in hand. It has no key, and it doesn't ask first, since Undo takes it back for as long as the cheese stays open.

Undo and Start again move only the slices. The clock runs on, and a hint, a wrong join or a rosette still counts.

### The clock

Each pick-up and each move adds to the clock, and saves it. It adds the time since the last of them in any tab, or since this tab opened the cheese if that's later, up to two minutes. The time between the last of them and leaving or reloading is a break, and isn't counted. Pressing the slice or the pile that's already in hand isn't a pick-up.

### Links and saved games

There are 999 cheeses of each level, and each has its own address to share. That opens the saved game if there is one, so a cheese that has won opens finished, unless it has since been taken apart or started again.

The browser keeps the best result for each level, and 24 games, which always include the latest of each level. A game is saved by any move, and by a pick-up unless the cheese has won. It's half done if it has no rosette, and has a slice stacked or a pile. Saving a 25th drops another, with no warning: the oldest that isn't half done, or if they all are, the oldest. Start again alone never drops a game. If play in another tab has pushed this one out of the 24, the fresh start isn't saved until the next pick-up or move, though a reload still opens it scattered.

On the first screen, a level's card carries on its latest game, unless that has won. Every other half-done game is listed under the cards, with the one played last first. Both say how many slices are in piles, if any are.

### Two tabs

A second tab that's open on the same cheese follows what the first saves, and never judges for it. If it hears late of the other's play, as a frozen tab does, its clock counts from when it hears, and a move that it makes before then is dropped. A pick-up in the other tab drops no move.

Games are saved together. So if slices are picked up or moved in two tabs within a few milliseconds, one tab can lose its move, its Undo and the slice in its hand.

### Double presses

Where a press changes the screen or scrolls the page, a double press does just what one press does. That includes New cheese, the help, and a button that the lamp replaces. Quick presses of a button that stays where it is all count, even if one of them turns the lamp on or off, as Undo can.

### Screens

On a phone held sideways, the board and its buttons stay in view while the grass and the stack scroll beside them. That goes for any window that's wider than it's high, under 1,024 pixels wide and under 480 high. If scroll bars take up no room, as on a phone, the board is at least 224 pixels across from 640 by 360 up, and shrinks to fit below that. In such a window, and in any under 896 pixels wide, the stack has no empty outlines, and is only as tall as its slices.

## Known limits

- Mute doesn't stop a tune that has already been set going.
- A browser that's killed can lose its latest moves, up to about a minute of them.
- Undo lasts only until the cheese is left or reloaded, even after Start again.
- A second tab doesn't follow a fresh start that wasn't saved, and can overwrite it.
- Where scroll bars take up room, the board is 219 pixels across in a window of 640 by 360.
- A narrow phone cuts the cheese's name short, and no phone says that a hint costs the gold.

## An open question

Should a dropped move count for Undo? If the other tab left the slices as they were, as when it only judged them, Undo and Redo behave as though the dropped move had been made, unless it was a hint or Start again. That looks like an accident. Removing `Trail.note_dropped` from site/src/moves.stet would end it.

## The code

- site/src/rules/ has the rules, with no page in them. Begin with piece.stet, bubble.stet and cheese.stet. Its geometry is in whole numbers, so a hole is never rounded before it's painted. sections.stet and symmetry.stet hold only proofs.
- site/src/play.stet has the game that's being played, and its `make` takes a move from start to end. moves.stet says what each move does, and how to add one. address.stet, clock.stet and saving.stet connect the game to the browser.
- The other files in site/src/ are the views and their helpers. presses.stet stops the rest of a double press before any view hears it. The page's tests share helpers.tests.
- site/src/paint/ paints the canvases. One that isn't painted in every frame needs `keep_painted`, or a graphics reset leaves it blank.
- test/ has scripts for what a page test can't bring about. They need node, and Chromium on the PATH or in CHROME_PATH. The one in slow/ is run by hand, as its first lines say.
- saved/ records the layout of saved games. They hold a cheese's label and not its bubbles, as links do, so the maker must go on making the same cheeses. A save from before piles has none. A page from before piles reads their slices as loose, and saves them that way.

The page uses Stet's look, icons, dialog, toasts, tooltips and shortcuts, with extra/sortable for the stack and extra/undo. It leaves out extra/gestures and extra/zoomable, which pan and zoom but don't turn a dial. The lamp only needs a plain drag. The grass isn't a sortable list, since each slice keeps its place there.
