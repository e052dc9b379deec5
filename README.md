# Steel Delivery Load Order

This page is for the erection foreman of a stadium, where there's almost no room to set steel down.
It assigns beams to the layers of numbered trailers, so that the crane finds each one on top when
its turn comes. It then prints a loading sheet for each trailer. It runs in the browser, with no
server.

## Try it

Run `stet run --watch`, and open http://127.0.0.1:8080. That needs Stet and Node 22.15. Stet's pages
are experimental, and this one has only been tried in Chromium. A first visit opens a badly loaded
job to mend, but these steps start a new one.

1. Press "File", and then "New job". It starts with one empty trailer, for 22,000 kg and 13.6 m.
2. Press "Paste a list", paste these lines, and press "Add pieces". Each line has a piece's mark,
   its weight in kilograms and its length in meters, and the lines are in lifting order.

   ```
   COL-1, 7000, 9
   COL-2, 7000, 9
   RAK-1, 6500, 12
   RAK-2, 6500, 12
   TR-1, 9000, 13
   BM-1, 2000, 6
   BM-2, 2000, 6
   ```

   The figures along the top now show 7 for Unloaded.
3. Press "Load trailers", and then "Plan clean loads". The message says "Planned clean loads. 2
   trailers carry steel, and 1 was added." Buried pieces, Extra lifts, Long on short, Unloaded and
   Over limits are all 0, and Ground space is 0 m.
4. Press "Print sheets". There are two, and each lists its pieces from the deck up.

   | Sheet | Delivery | Load | Layer 1 | Layer 2 |
   |-|-|-|-|-|
   | Trailer 1 | 1 of 2 | 18,000 kg | COL-1, TR-1, BM-2 | |
   | Trailer 2 | 2 of 2 | 22,000 kg | RAK-1, RAK-2, BM-1 | COL-2 |

"Play unloading" shows the crane at work. You can also type pieces one at a time, drag them between
layers, or start from "Load all in lifting order" and make the suggested exchanges. Once the shop
has some sheets, tick "Only unloaded pieces" to plan the next batch and leave those loads alone.

## What it can't do

- It knows nothing of bearing. Long on short goes only by the longest piece underneath, however
  light that is.
- It knows nothing of axle loads, load heights, strapping or the crane's reach.
- Undo goes back 200 changes.
- "Make all that help" can take over a minute on 600 pieces.
- "Plan clean loads" may miss the cheapest plan on a job of more than six pieces or three trailers,
  so one more bay can even cost a trailer. Up to that size it finds a cheapest one, and pieces on
  kept trailers don't count toward the six.
- The stand in the picture isn't drawn from the pieces' real sizes. The picture's ground has room
  for 25 pieces whose numbers can be read, and any more are piled over them.

## The rules

SPEC.md is a short brief, and these settle what it leaves open.

### Pieces and marks

- Weights are in kilograms, to two decimals, and lengths are in meters, to three.
- A job has up to 600 pieces, and no two share a mark. Its name has up to 80 characters.
- A mark has 1 to 20 characters, and is put in capitals, so "b1" and "B1" are the same piece. Its
  spaces, tabs and line breaks become single spaces, and every hyphen, dash or minus sign becomes a
  plain hyphen. Other control characters are dropped, as is whatever else doesn't print, such as a
  soft hyphen.
- Letters of different alphabets stay different, even if they look alike. So "B1" with a Latin B and
  "В1" with a Cyrillic one are two marks, and a sheet can list both.
- A pasted list has three columns, as from a spreadsheet. A line such as `C1,1,050` is refused,
  since it could be a weight with no length. `C1,1,050.125` couldn't be, so it's read as 1 kg and
  50.125 m.

### Trailers

- A trailer has four limits: weight, length, pieces across and layers. The layer limit is from 1 to
  12. It's 5 unless you change it, also in a job that was saved before there were any.
- A layer's pieces lie side by side, and layer 1 is on the deck.
- **The usual kind** of trailer, which "Add a trailer" gives, is like the highest-numbered. Special
  orders are passed over, unless the job has no others. With no trailers, it takes 22,000 kg and
  13.6 m.
- **A special order** is a trailer that loading added for a piece that the usual kind couldn't
  carry. It stays one until it's removed, even if you change its limits. Its card says so, and
  that's saved with the job. In every other way it's like any trailer with its limits. A job that
  was saved before they were marked has none.

### Unloading, and the six figures

- To lift a piece, every piece in the layers above has to come off first.
- A trailer is called in when one of its pieces is due, whatever its number, and leaves when it's
  empty. The site has two bays under the crane, unless you change that. If one more is needed, the
  trailer with the fewest pieces left is emptied onto the ground.
- **A buried piece** has others over it when its turn comes. One that's already on the ground by
  then doesn't count.
- **An extra lift** is a piece that's set down, and so lifted twice.
- **Ground space** is the most steel that's on the ground at once, as the sum of its lengths.
- **Long on short** is a piece that's longer than every piece in the layer just under it, by more
  than the overhang allowed. That's 0.5 m, unless you change it.
- **An unloaded piece** isn't on any trailer. The crane skips it, and a sheet of its own lists all
  such pieces.
- **Over limits** counts each overweight trailer, trailer that's stacked too high, piece that's too
  long and crowded layer once. You may break a limit while you work. It's flagged, on its trailer's
  sheet too.

### Both kinds of loading

- "Load all in lifting order" and "Plan clean loads" both keep to all four limits. They only leave a
  piece unloaded if none of the job's trailers could carry it, even alone. A job with no trailers is
  judged by the usual kind.
- A trailer that they add for a piece is the usual kind. If that couldn't carry the piece, it's a
  special order, like the lowest-numbered trailer that could. Both are chosen from the trailers that
  the job had when you pressed the button.
- The message names each special order that was added, and the trailer that it copies.
- The message stays until you dismiss it if it names a special order, a sheet to reprint or
  something that's in the way of a clean plan.
- "Load all in lifting order" fills the trailers in number order, and ignores long on short. It adds
  a trailer when no free one can take a piece.

### "Plan clean loads"

- It loads the whole job afresh, as one Undo. It uses your trailers in any order, and removes none.
  Each special order that it adds needs a piece of its own that calls for that kind.
- **A plan is clean** if it has no buried piece, extra lift or long on short, nothing is over a
  limit, and every piece that could be carried is loaded.
- **A plan is cheaper** if it's lower in the first of these that differs: special orders that it
  adds, trailers that carry steel, trailers added. So it may take many more trailers to save one
  special order. One that the job already has costs nothing extra.
- If your plan is already clean and no cheaper one is found, it changes nothing.
- Among trailers with the same limits, lower numbers are called in first, and empty ones come last.
  The same job always gets the same plan.
- It changes nothing if you stop it. It and "Make all that help" never run at once, and neither
  changes anything if the job changes meanwhile, even in another tab.

### "Only unloaded pieces"

- With this box ticked, planning **keeps** each trailer that carries steel. Its pieces, layers and
  number stay, and it gains none. The unloaded pieces go on the empty trailers and on added ones, by
  the rules above, and a kept trailer can be copied. The message says how many were kept, if any.
  With nothing loaded, the box makes no difference.
- A kept trailer takes a bay from its first lift to its last, and the new loads use the bays that
  are left. A new load may come before it, so the delivery number on its sheet may change. The
  message then names each such trailer, and says to reprint its sheet. A change in the total alone,
  as from "1 of 3" to "1 of 4", names none.
- Planning loads nothing, adds nothing to undo and says why if no piece is unloaded, if none of
  those can be carried, or if no clean plan keeps the loaded trailers. The last happens if one of
  them has a fault or needs an extra lift, or if they take every bay when an unloaded piece is due.
  The message names the first thing in the way.
- The box is clear when the page opens, and is no part of the job or of Undo. Only "Plan clean
  loads" heeds it, as it stood at the press.

### Exchanges

- A suggested exchange shows what it would gain and cost. It **helps** if it lowers the first of
  these that it changes: broken limits, long on short, extra lifts, ground space, buried pieces. So
  it may cost a lift to make a load safe. Exchanges made one at a time may stop short of the best
  plan.
- Both trailers have to end within their weight and length limits. Neither a crowded layer nor a
  high stack bars an exchange.
- An exchange is only suggested or made if ground space afterwards is at most the site's room, or at
  most what it was just before. That holds even if it would cure a trailer that's over a limit.
  Moving pieces by hand is free.
- Pieces on different trailers are only tried if they're within 24 lifts of each other, even when
  one is over a limit.
- "Stop" ends "Make all that help", makes the exchanges found so far and says how many. One Undo
  takes them all back. If none was found, it changes nothing.

### Moving pieces by hand

- A dragged piece stays under the mouse or the finger, however the page is scrolled, and a gap shows
  where it would land.
- Let go anywhere on a trailer's card, even where a message covers it, it goes in the nearest of
  that trailer's places: a layer, "New top layer" or "New bottom layer". The timber counts as the
  layer that lies on it.
- Let go anywhere on the Unloaded panel, it's unloaded. Anywhere else, it stays where it was, and
  nothing is added to undo.
- Without a mouse, press a piece's number and use the arrow keys, or choose its place in its form.

### Saving, and files

- Changes can be undone. The browser stores one job, even through a crash, and the File menu saves
  and opens others. It asks before it replaces any work.
- Tabs share the job, and a form's fields follow another tab's changes until you type in them.
- A file is read by the same rules as what's typed, and its trailers are numbered from 1. One that
  breaks a rule, or has a field that the page doesn't know, is refused, with the reason. A limit
  that it leaves out gets its usual value, such as 22,000 kg, and a piece with no place is unloaded.
- The stored job isn't checked again for marks and trailer numbers, so that one which an older
  version let in isn't lost. Saving such a job to a file warns that the file won't open. Its marks
  count as taken in today's spelling too, so "B-2" is refused beside one with another hyphen.
- What's typed in a form but not saved is lost on a reload. A stored job that can't be read is
  announced, but the page can't download it.

## What's proved

These are proved for every job, in the named files of site/src/rules. The proofs are about the
answers that the rules give. They don't rule out an error in place of an answer, say how long one
takes, or cover what the page does with it. A rule that's *checked on every call* holds because the
code tests its own answer first, and gives none that fails.

| Rule | Where |
|-|-|
| Every piece is on exactly one of the job's trailers, or is unloaded, and is listed once, in that place. None is over an empty layer. | job.stet, loads.stet |
| Adding a piece, or giving one a new mark, is refused if another piece has that mark, in its stored spelling or in today's. Otherwise only a 601st piece is refused. Working out today's spelling is only tested. | listing.stet, marks.stet |
| Moving or exchanging pieces never changes their marks, weights, lengths or lifting order, or a trailer's limits. | loading.stet |
| Removing a piece leaves the others in their order, on their trailers and over the same pieces. Correcting a piece's mark or size, or a trailer's limits, changes no other piece or trailer. | listing.stet |
| A trailer's weight is the exact sum of its pieces. The trailers and the unloaded pieces add up to the whole list. | loads.stet |
| The list of faults has every overweight trailer, trailer that's stacked too high, piece that's too long, crowded layer and long on short, once each, and nothing else. Over limits and Long on short count all of it between them. Each piece's flags match that list and the unloading. | faults.stet, score.stet, flags.stet |
| A piece comes off its trailer once, and only after every piece in the layers above it. Every loaded piece is erected once, in lifting order. | unloading.stet |
| A trailer comes once, to a free bay, and is only unloaded while it's there. It only leaves when it's empty. | unloading.stet |
| A piece is only set down if it's over the piece that's due, or if every bay is taken and its trailer has to make way for another. | unloading.stet |
| A piece is picked up from the ground only after it was set down. Ground space is the most that lies there at any step, and extra lifts are the pieces set down. | unloading.stet, tally.stet |
| An exchange trades the two pieces' places, and changes nothing else. It's allowed just when both trailers end within their weight and length limits, which is checked on every call. | exchanges.stet |
| The exchange that's found for a piece helps, and keeps to the limits and the ground. It's the best such exchange with a piece on the same trailer or within 24 lifts, and none is found only if there's none. | exchanges.stet, score.stet |
| However many exchanges "Make all that help" makes, no piece is lost or unloaded, and each trailer that it changes is within its weight and length limits. Ground space is at most the site's room or what it was, and the plan is better, by the order under "An exchange helps". | series.stet |
| "Load all in lifting order" keeps every piece and trailer, keeps to the weight and length limits, and puts no piece over an earlier one. It loads every piece that one of the job's trailers could carry alone, or that the usual kind could if the job has none. | packing.stet |
| The usual kind is like the highest-numbered trailer that isn't a special order, or the highest of all if the job has only those. A special order stays one when its limits change, when pieces move and when either kind of loading runs. | listing.stet, loading.stet, packing.stet, plans.stet |
| Each trailer that either kind of loading adds is the usual kind, or else is marked as a special order and is in the list for the message. Neither changes the usual kind, unless the job has only special orders. | fleet.stet, packing.stet, plans.stet |
| The kind that's chosen for a piece is the usual kind if that could carry it, and otherwise is like the lowest-numbered trailer that could. None is chosen just when none of the job's trailers could carry it. | fleet.stet |
| "Plan clean loads" leaves the pieces, their order and the site as they were, and keeps each of your trailers with its limits. | plans.stet |
| Its plan is clean. It unloads in the site's bays with nothing buried or set down, has no long on short, and breaks no limit on weight, length, pieces across or layers. It leaves a piece only if none of the job's trailers could carry it alone. That's checked on every call. | plans.stet, clean.stet |
| With "Only unloaded pieces" ticked, each loaded piece also keeps its trailer and its layer, which is checked on every call. No other piece is put on those trailers. | plans.stet, kept.stet |
| With the box ticked, the sheets to reprint are just the kept trailers whose delivery number changes. That number is a trailer's place among those that are called in. | plans.stet, steps.stet |
| With the box ticked, it finds that no piece is unloaded, or that none of those can be carried, just when that's so. It never goes ahead if a kept trailer has a fault, and a fault that it names is really there. | obstacles.stet |
| A new plan counts as better than yours just when yours isn't clean, or the new one adds no special order and has fewer trailers that carry steel. | plans.stet |
| Once a file has been decoded, opening it changes only the spelling of its marks and its name. Each mark is as it would be if typed, and no trailer's number is below 1. | job_file.stet |
| A pasted list only adds pieces at the end, and adds none if it's refused. | pasting.stet |

## What's only tested

- **Special orders.** It's tested that both kinds of loading add one only for a piece that calls for
  it, give it the kind that was chosen and name the trailer that it copies. The proofs hold a load
  to its trailer's limits, but don't say what an added special order's limits are.
- **Unloading.** Tests cover which trailer is emptied to free a bay, that an empty one leaves at
  once, and the count of buried pieces. The extra lifts and ground space depend on the first two.
  The counts are compared with a plain model on generated jobs of up to 90 pieces and nine trailers,
  with one to four bays.
- **Suggestions.** Tests cover which three are shown, and that none is missed by trying only the
  pieces on trailers where something is wrong. That's tried on jobs of up to eight pieces.
- **"Load all in lifting order".** It's tested that it crowds no layer, keeps to the layer limits
  and needs no extra lifts.
- **"Plan clean loads".** Tests cover that it always finds a plan, and the same one each time, how
  it numbers the trailers, and how it counts the special orders and the trailers that carry steel.
  Nothing proves that a plan is cheap. Its cost is compared with a plain model's cheapest on
  generated jobs of up to six pieces and three trailers, and with known plans on stands of 160 and
  600 pieces.
- **"Only unloaded pieces".** It's tested that it goes ahead whenever there's something to load and
  a clean plan exists, and that it's right when it blames a buried piece or full bays. That and its
  cost are compared with the same model, on small jobs that also have up to five loaded pieces. With
  the box clear, 13 plans are checked against what they were before there was a box. Generated jobs
  with nothing loaded are planned both ways.
- **Reading.** It's tested that typed numbers, a job's name and each pasted line are read as they
  were written, and that a good file opens with what it lists, and with the usual value for a limit
  that it leaves out.
- **Marks.** It's tested that two which differ only in capitals, spacing, the kind of hyphen,
  characters that don't print or how an accent was typed are one mark. Each of Unicode's dashes and
  control characters is tried.
- **Dragging.** It's tested that a piece is drawn at the pointer, and that its gap and its drop are
  where the rule says. That's tried in Chromium at random points and three window widths, and once
  with a finger.
- **The page.** All that it draws, says and does is only tested. That includes the example above,
  showing the proved answers, heeding the tick box, taking a new plan only if it's better, making
  the exchange that it offered, going on with "Make all that help" until none is found, and making
  its exchanges at Stop. Flags are measured at eight window widths, and the numbers on the ground in
  generated jobs.
- **The built page.** test/largest_job.mjs takes a job of 600 pieces through it, drags one, stops
  its exchanges and prints its sheets. test/largest_plan.mjs plans 600 pieces within a minute, also
  around 60 kept trailers, and stops the planning and changes the job under it. test/crash.mjs kills
  the browser, and checks that the work comes back.

## The code

    stet prove --thorough            # proves the claims
    stet test --thorough --scripts   # runs the tests, and needs Chromium
    stet release                     # writes the site to site/dist

In site/src, rules/ has the job and all that's worked out from it, with no vars or views. drawing/
has the pictures' geometry, state/ has what the page remembers, and views/ has what it shows.

packing.stet is "Load all in lifting order". It shares fleet.stet with the planner, which says what
trailer to add, and reports.stet writes the message that follows either.

"Plan clean loads" runs in a worker. draft.stet loads one more piece in every way that leaves a plan
clean. cheapest.stet follows all of those ways on a small job, and search.stet follows the ones that
ranking.stet puts first. plans.stet then numbers the trailers, and checks the result. kept.stet says
which loads stay and when they take a bay, and obstacles.stet says if they rule out a clean plan.

The sortable board puts a dragged piece in the nearest list, even one on another trailer. So
views/aiming.stet picks the list, and board.css makes that one the nearest.

It uses Stet's look, data_table, sortable, zoomable, undo, uploads, icons, dialog, toasts, tabs,
menus, tooltips and shortcuts. It leaves out data_table's grid, since a piece's size, turn and place
are checked together in one form, and panes, since the side column has to drop under the trailers on
a phone.
