# Steel Delivery Load Order

A page for the erection foreman of a stadium, where there's almost no room to set steel down. It
assigns beams to the layers of numbered trailers, so that the crane finds each one on top when its
turn comes. It runs in the browser, with no server, and opens with an example to mend.

1. **List pieces** with their marks, weights and lengths, in lifting order. Type them, or paste three
   columns from a spreadsheet.
2. **Load trailers** by dragging pieces between layers, or start from "Load all in lifting order".
   Suggested exchanges show what each would gain and cost. Without a mouse, press a piece's number
   and use the arrow keys, or choose its place in its form.
3. **Play unloading** to watch the crane, and count buried pieces, extra lifts and ground space.
4. **Print sheets,** one for each trailer, and one of any unloaded pieces.

Changes can be undone. The browser keeps one job, and the File menu saves and opens others.

It's written in Stet, whose pages are experimental. It has only been tried in Chromium.

    stet run --watch                 # serves it at http://127.0.0.1:8080
    stet prove --thorough
    stet test --thorough --scripts   # needs Node 22.15 and Chromium
    stet release                     # writes the site to site/dist

## How it counts

The brief leaves these open, so they're this page's own choices.

- **Units** are kilograms, to two decimals, and meters, to three. A job has up to 600 pieces, and no
  two share a mark.
- **A layer's** pieces lie side by side, and layer 1 is on the deck. To lift a piece, every piece in
  the layers above has to come off first.
- **A trailer** is called in when one of its pieces is due, whatever its number, and leaves when it's
  empty. Two fit under the crane, unless you change that. If one more is needed, the trailer with the
  fewest pieces left is emptied onto the ground.
- **A buried piece** has others over it when its turn comes. One that's already on the ground by then
  doesn't count.
- **An extra lift** is a piece that's set down, and so lifted twice.
- **Ground space** is the most steel that's on the ground at once, as the sum of its lengths.
- **Long on short** is a piece that's longer than every piece in the layer just under it, by more
  than the overhang allowed. That's 0.5 m, unless you change it.
- **An unloaded piece** isn't on any trailer. The crane skips it.
- **You may overload a trailer or crowd a layer** while you work. It's flagged, on its sheet too.
- **An exchange helps** if it lowers the first of these that it changes: broken limits, long on
  short, extra lifts, ground space, buried pieces. So it may cost a lift to make a load safe. Pieces on
  different trailers are only tried if they're within 24 lifts of each other, and exchanges made one
  at a time may stop short of the best plan.

It knows nothing of axle loads, load heights, strapping or the crane's reach. The stand in the
picture isn't drawn from the pieces' real sizes.

## The rules that it keeps

These are proved for every job, in site/src/rules.

| Rule | Where |
|-|-|
| Every piece is on exactly one of the job's trailers, or is unloaded, and is listed once, in that place. None is over an empty layer. | job.stet, loads.stet |
| Moving or exchanging pieces never changes their marks, weights, lengths or lifting order. | loading.stet |
| A trailer's weight is the exact sum of its pieces. The trailers and the unloaded pieces add up to the whole list. | loads.stet |
| A piece comes off its trailer once, and only after every piece in the layers above it. Every loaded piece is erected once, in lifting order. | unloading.stet |
| After a suggested exchange, both trailers are within their weight and length limits, and no other trailer has been put over one. | exchanges.stet |
| The checks for an overweight trailer, a piece that's too long, and long on short find every such case, and no others. | faults.stet |

The rest is only tested.

- Which pieces are set down, when trailers come and go, and so the counts of buried pieces, extra
  lifts and ground space. They're compared with a plain model on generated jobs.
- That a helpful exchange is found when there is one, which is tried on jobs of up to eight pieces.
- "Load all in lifting order", crowded layers, and reading what's typed or pasted.
- All that the page draws and does, including that it shows the proved answers and makes the exchange
  that it offered. test/largest_job.mjs also takes a job of 600 pieces through the built page, and
  prints its sheets.

## The code

In site/src, rules/ has the job and all that's worked out from it, with no vars or views. drawing/
has the pictures' geometry, state/ has what the page remembers, and views/ has what it shows.

It uses Stet's look, data_table, sortable, zoomable, undo, uploads, icons, dialog, toasts, tabs,
menus, tooltips and shortcuts. It leaves out data_table's grid, since a piece's size, turn and place
are checked together in one form, and panes, since the side column has to drop under the trailers on
a phone.
