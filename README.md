# Put the Cheese Back

A sliced cheese has rolled down a hill and come apart. Restack it by its holes: each hidden bubble is a circle that grows and shrinks from one cut to the next. When the last slice is on, a lamp shines through the cheese and shows its bubbles, round where you were right and sheared where you weren't.

It's a web page that draws on 2D canvases, written in Stet. Stet's pages are experimental, and this one has been tried only in Chromium.

    stet run --watch    # serves it at http://127.0.0.1:8080
    stet test           # runs the tests, which need Chromium
    stet prove          # proves the claims
    stet release        # writes the site to site/dist

## How to play

1. Choose a cheese, of 5, 7, 9 or 12 slices. In the two smaller ones, a hole lights up when it meets its partner.
2. Click a slice to hold it over the stack. You see through it to the holes below, which are blue.
3. Drag to turn it, and flip it, until each dark ring on its underside fits a blue hole. Then stack it. A slice turns in 24 notches.
4. Click a slice in the stack to change it, or drag its handle to move it. Turning a slice carries those above it too. If you began in the middle, turn the stack over to build on its other end.

Right first time wins gold, mended wins silver, and a hint makes it bronze. Once the lamp has shown a wrong join, wrong joins stay marked in the stack. A cheese keeps the first rosette that it wins. Its time counts two minutes at most between moves.

There are 999 cheeses of each size, and each has its own address to share. The browser keeps the last 24 games, and the best result for each size. The ? button lists the keys.

## The rules that it keeps

**Proved**

- Every hole in a face is a cross section of one of the cheese's bubbles, with exactly the right size and distance from the middle, and every bubble that crosses a face leaves its hole. The angle at which a hole appears after a turn or a flip is only tested.
- Every slice is there exactly once, on the grass or in the stack, after any moves. A saved game is checked for this as it's read.
- Two slices that fit have the very same holes where they touch, and at least five of them. Any other slice, turn or facing leaves at least three of the lower slice's holes with nothing of about their place and size, unless the lower one is showing its wax, on which nothing fits. This holds because it's checked on every cheese as it's made. The proof is that the check is enough, and that no cheese gets past without it. How close counts as "about" is only tested.
- A stack counts as solved if it's the whole cheese, at any turn, upright or upside down, and not otherwise.
- Turning a slice leaves every join right or wrong as it was, except the one under it. Turning the whole stack over changes none of them.
- When a stack is judged, it wins a rosette only if it's solved. That the page judges it at the right time, and notes each hint, is only tested.

**Only tested**

- The maker succeeds for all 3,996 cheeses. In each, the bubbles are apart and inside the rind, every bubble shows in at least two cuts, and at least three go right through each inner slice.
- The lamp's bubbles agree with the holes in every face, and are sheared just where a join is wrong.
- Hints finish the cheese from any muddle.
- All that the page draws and does. Tests read pixels back from the slices, the board and the lamp, and compare them with geometry that's worked out separately. They also cover dragging, touch, keys, Undo, saving, two tabs and a phone's screen. Nothing checks how the sounds sound.

## The code

- site/src/rules/ has the rules, with no page in them. Begin with piece.stet, bubble.stet and cheese.stet. Its geometry is in whole numbers, so a hole is never rounded before it's painted.
- site/src/paint/ paints the canvases.
- site/src/play.stet has the game's state, and the files beside it are the views and their helpers.
- saved/ records the layout of saved games. They hold a cheese's label and not its bubbles, so a change to the maker changes the cheeses under them.

It uses Stet's look, icons, dialog, toasts, tooltips and shortcuts, with extra/sortable for the stack and extra/undo. It leaves out extra/gestures and extra/zoomable, which pan and zoom but don't turn a dial. The lamp only needs a plain drag. The grass isn't a sortable list, since each slice keeps its place there.
