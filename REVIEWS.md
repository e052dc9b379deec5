# Reviews

## 2027-01-09, at debf356

Two bugs, both small. No plan was unsafe, no kept load was changed, and no work was lost.

"The stand" is the one in TICKET.md's case 6. Trailers and the site are the usual ones unless it says otherwise.

### What was tried

- **The built page, in Chromium.** The ticket's cases 1 to 5, and 1,400 random steps on 140 jobs: both kinds of
  planning, loading in order, exchanges, edits, pastes and Undo. The scoreboard, the sheets, the player's counts,
  the trailers' numbering and the kept loads all matched a model that was written for this review.
- **Input and saved work.** Odd pasted lines, damaged files, saving and reopening, replacing a job and getting it
  back, two tabs that plan at once, a change during planning, double clicks, and a killed browser.
- **Size and print.** 600 pieces, on up to 600 trailers, were planned in about 3 s or less. Sheets were printed to PDF
  with the longest marks, and with 599 unloaded pieces.
- **The search alone.** It found the cheapest plan on each of 600 jobs of seven to ten pieces, and never panicked
  on 1,089 jobs with kept trailers.

### Bugs

**1. Two pieces can have marks that print alike.**

- Input: in a new job, paste `B-2, 1000, 6` and `B‑2, 900, 9`. The second has a non-breaking hyphen (U+2011), as
  text from a word processor or a PDF may. Plan clean loads, and open Print sheets.
- Right: the second line is refused, as it is with a plain hyphen. README.md says that no two pieces share a mark,
  and said that "marks which print alike are one mark". The shop has only the mark to find a piece by.
- Seen: both are added with no warning, and the sheet lists "B-2" twice. The two look the same on screen and in print.
- Likewise `B1` is accepted beside `В1` with a Cyrillic letter (U+0412), and beside `B1` followed by the control
  character U+001D. README.md says that characters that don't print are dropped, but that one is kept, and comes
  out as a box.

**2. "Make all that help" takes two minutes on a job of 600 pieces.**

- Input: the first 600 pieces of the stand. Press "Load all in lifting order", and then "Make all that help".
- Right: seconds. The first 160 pieces take under 5 s, so this is over 25 times the wait for under four times the steel.
- Seen: 122 s for 277 exchanges, on an idle machine, and then 15 s more of "Looking for exchanges…" before it says
  that there are none. The page responds and offers Stop meanwhile, and no ticket sets a time for this button.

### For the owner to decide

Each of these follows a rule or a gap that's written down, and could still hurt.

1. **A special order can become the usual kind, and its copies aren't named.** Trailer 1 takes 18 m, and trailer 2
   is usual. Plan L and M (17 m) and S (6 m), each of 20,000 kg, and it says "Trailer 3 is like trailer 1". List three
   more like S, and plan with "Only unloaded pieces" ticked. It adds three 18 m trailers for those 6 m pieces, and
   says only that 3 were added. Batches make this likely. Should a special order count as the highest-numbered?
2. **Two sheets at the shop can both say that they're delivery 1.** In the ticket's case 5, trailer 1's sheet went
   out as "1 of 1". After planning, trailer 2's says "1 of 2" and trailer 1's says "2 of 2". The message only says
   that 1 was kept. Should it name the kept sheets whose turn has changed?
3. **One flaw in a settled load stops every later batch.** Put A (7 m) over B (6 m) on trailer 1, and leave C
   unloaded. With the box ticked it loads nothing, and names A. The foreman then has to change a load that the shop
   has, raise the overhang, or load C by hand. This is README.md's open question.
4. **Avoiding special orders can take many more trailers.** Take the stand's 600 pieces, with an 18 m trailer 1 and a
   usual trailer 2, and make lifts 95, 195 and so on to 595 each 17 m and 1,000 kg. The plan has no special order, as the rule
   asks, but takes 66 trailers. The plain stand takes 42, and so does this job with three bays.
5. **One more bay can cost a trailer.** On 13 of 150 stands with a few long pieces, the search used one trailer
   more than it had with a bay fewer, though the earlier plan would still do. README.md says that it may fall short.
