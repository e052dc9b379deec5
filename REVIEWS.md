# Reviews

## 2027-01-09, at debf356

Two bugs, both small. No plan was unsafe, no kept load was changed, and no work was lost.

"The stand" is the one in TICKET.md's case 6. Trailers and the site are the usual ones unless it says otherwise.

### What was tried

- **The built page, in Chromium.** The ticket's cases 1 to 5, and 1,400 random steps on 140 jobs: both kinds of
  planning, loading in order, exchanges, edits, pastes and Undo. The scoreboard, the sheets, the player's counts,
  the trailers' numbering and the kept loads all matched a model that was written for this review.
- **Input and saved work.** Odd pasted lines, damaged files, saving and reopening, replacing a job and getting it
  back, two tabs that plan at once, a change during planning, double clicks, and a killed browser.
- **Size and print.** 600 pieces, on up to 600 trailers, were planned in about 3 s or less. Sheets were printed to PDF
  with the longest marks, and with 599 unloaded pieces.
- **The search alone.** It found the cheapest plan on each of 600 jobs of seven to ten pieces, and never panicked
  on 1,089 jobs with kept trailers.

### Bugs

**1. Two pieces can have marks that print alike.**

- Input: in a new job, paste `B-2, 1000, 6` and `B‑2, 900, 9`. The second has a non-breaking hyphen (U+2011), as
  text from a word processor or a PDF may. Plan clean loads, and open Print sheets.
- Right: the second line is refused, as it is with a plain hyphen. README.md says that no two pieces share a mark,
  and said that "marks which print alike are one mark". The shop has only the mark to find a piece by.
- Seen: both are added with no warning, and the sheet lists "B-2" twice. The two look the same on screen and in print.
- Likewise `B1` is accepted beside `В1` with a Cyrillic letter (U+0412), and beside `B1` followed by the control
  character U+001D. README.md says that characters that don't print are dropped, but that one is kept, and comes
  out as a box.

**2. "Make all that help" takes two minutes on a job of 600 pieces.**

- Input: the first 600 pieces of the stand. Press "Load all in lifting order", and then "Make all that help".
- Right: seconds. The first 160 pieces take under 5 s, so this is over 25 times the wait for under four times the steel.
- Seen: 122 s for 277 exchanges, on an idle machine, and then 15 s more of "Looking for exchanges…" before it says
  that there are none. The page responds and offers Stop meanwhile, and no ticket sets a time for this button.

### For the owner to decide

Each of these follows a rule or a gap that's written down, and could still hurt.

1. **A special order can become the usual kind, and its copies aren't named.** Trailer 1 takes 18 m, and trailer 2
   is usual. Plan L and M (17 m) and S (6 m), each of 20,000 kg, and it says "Trailer 3 is like trailer 1". List three
   more like S, and plan with "Only unloaded pieces" ticked. It adds three 18 m trailers for those 6 m pieces, and
   says only that 3 were added. Batches make this likely. Should a special order count as the highest-numbered?
2. **Two sheets at the shop can both say that they're delivery 1.** In the ticket's case 5, trailer 1's sheet went
   out as "1 of 1". After planning, trailer 2's says "1 of 2" and trailer 1's says "2 of 2". The message only says
   that 1 was kept. Should it name the kept sheets whose turn has changed?
3. **One flaw in a settled load stops every later batch.** Put A (7 m) over B (6 m) on trailer 1, and leave C
   unloaded. With the box ticked it loads nothing, and names A. The foreman then has to change a load that the shop
   has, raise the overhang, or load C by hand. This is README.md's open question.
4. **Avoiding special orders can take many more trailers.** Take the stand's 600 pieces, with an 18 m trailer 1 and a
   usual trailer 2, and make lifts 95, 195 and so on to 595 each 17 m and 1,000 kg. The plan has no special order, as the rule
   asks, but takes 66 trailers. The plain stand takes 42, and so does this job with three bays.
5. **One more bay can cost a trailer.** On 13 of 150 stands with a few long pieces, the search used one trailer
   more than it had with a bay fewer, though the earlier plan would still do. README.md says that it may fall short.

## 2027-01-09, at d3c9454

A second review of the same code, which looked where the first didn't. Two more bugs, both in dragging. The first
review's bugs and questions still stand.

### What was tried

All of it was in the built page, in Chromium. The window is 1,400 by 900 px unless it says otherwise.

- **Moving by hand,** with mouse, touch and key events: drops on and between layers, small slips of the mouse, a
  scrolled page, and holding a piece through an Undo, a plan or another tab's change.
- **The browser.** Coming back to the page after another tab has planned, full storage, and losing the network before
  planning. The page caught up with the first, and announced the other two. A sheet in print layout looked right in
  dark mode, with a message open.
- **3,800 random presses in two tabs.** Nothing panicked, and the scoreboards agreed at every 200th.
- **Input.** Sorting and searching the list, 21 odd pastes, and 17 odd files, with repeated keys, other encodings,
  huge numbers and deep nesting.
- **Size.** 600 pieces with four bays and up to 300 kinds of trailer were planned in under 3 s. With 600 light pieces
  loaded in order, eight across and 12 high, "Looking for exchanges…" took 27 s, which goes with the first review's bug 2.

### Bugs

**1. A piece that's dropped on a trailer can be unloaded, or go on another trailer.**

- Input: in the example, drag COL-1 from trailer 1, and let go on the picture of trailer 2.
- Right: it goes on trailer 2, or stays where it was. With no trailers, the page says "Add one, and drag pieces onto
  it", and nobody who drops a piece on one trailer means another place.
- Seen: COL-1 goes to Unloaded, two columns away, and Unloaded rises from 2 to 3. It's the same at 1,280 and 1,920 px wide.
- Likewise, drag the example's PUR-1 to the timber under trailer 1's layer 3, which misses that layer by 4 px. It goes
  on layer 3 of *trailer 2*.
- Or put A, B and C on trailers 1, 2 and 3, with trailer 4 empty and D unloaded, each 6 m and 1,000 kg. Drop D on the
  heading "Trailer 4". It goes under B on *trailer 2*, and the scoreboard is all green. So a load that the shop
  already has can change unnoticed.
- A pale gap shows at the other place during the drag, and Undo takes the move back.

**2. Once the page is scrolled, a dragged piece is drawn away from the pointer, or vanishes.**

- Input: plan the stand's first 160 pieces, scroll down 700 px, and drag a piece from trailer 6 to trailer 5's "New
  top layer".
- Right: the piece follows the pointer, as it does when the page isn't scrolled.
- Seen: it's drawn above the pointer by as much as the page is scrolled. Here that's 700 px, which is out of the
  window, so only the gap shows. It still lands in the layer under the pointer. It's the same with a finger in a
  window 390 px wide, where the trailers are in one column.

### For the owner to decide

1. **One light piece counts as support for a whole layer.** List A, B and C (12 m, 3,300 kg each), D (12 m, 190 kg),
   and E and F (3 m, 140 kg each). Planning puts A, B and C side by side over D, E and F, and calls it clean, though
   two of those beams have only a 3 m piece under them. That follows README.md's rule for long on short. Is it
   how the shop loads?
2. **A weight with three decimals and no length gets through a paste.** `C1,1,050` is refused, but `C1,1,050.125` is
   added as 1 kg and 50.125 m. A weight may only have two decimals, so this keeps to the rule, but a spreadsheet may
   give three. Should it be refused too?
