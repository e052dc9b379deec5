/* The tick box wraps with its button, and only goes under it where both don't fit on a line. */
.plan-controls { display: flex; flex-wrap: wrap; align-items: center; gap: 0.5rem 0.75rem }

.board {
  display: grid;
  grid-template-columns: minmax(0, 1fr) 18rem;
  align-items: start;
  gap: 0.9rem;
}

.trailers {
  display: grid;
  grid-template-columns: repeat(auto-fill, minmax(min(18.25rem, 100%), 1fr));
  gap: 0.9rem;
}

.empty { grid-column: 1 / -1 }

/* The unloaded pieces stay in reach, however far down the trailer is. */
aside {
  position: sticky;
  top: 0.5rem;
  display: grid;
  grid-template-columns: minmax(0, 1fr);
  gap: 0.9rem;
  max-height: calc(100dvh - 1rem);
  overflow-y: auto;
}

#unloaded :global(ul.sortable) { max-height: 45dvh; min-height: 3rem; overflow-y: auto }

.trailer > .badge { align-self: start }

.weight p { margin: 0; color: var(--muted-foreground); font-size: 0.85rem }
.weight strong { color: var(--foreground); font-size: 1rem }
.weight progress { display: block; width: 100%; margin-top: 0.25rem }
.weight.over strong { color: var(--destructive) }
.weight.over progress { --primary: var(--destructive); --ring: var(--destructive) }

.layers { display: grid; gap: 0.25rem }

/* The timber under each layer. */
.layer {
  position: relative;
  padding-bottom: 2px;
  border-bottom: 5px solid var(--timber);
}

.layer-number {
  position: absolute;
  inset: auto 100% 0 auto;
  width: 0.8rem;
  color: var(--muted-foreground);
  font-size: 0.7rem;
  text-align: center;
}

.slot { position: relative; display: grid; grid-template-columns: minmax(0, 1fr) }

.slot :global(ul.sortable) {
  display: grid;
  grid-template-columns: repeat(var(--across, 2), minmax(0, 1fr));
  gap: 4px;
  min-height: 1.6rem;
  margin: 0;
  padding: 0;
}

.layer :global(ul.sortable) { min-height: 3rem }
.slot :global(li) { display: grid; align-items: stretch; min-width: 0; padding: 0; border: 0 }

/* The board fixes a lifted piece to the window, which a position here would override. */
.slot :global(li:not(.lifted)) { position: relative }

/* The board puts its gap in whichever list is nearest to the pointer, and can't be told another. So
   the list that's aimed at reaches the pointer by a border that covers the page, and takes no room.
   Its panel clips that, or there would be more page to scroll. */
.aimed-at :global(ul.sortable) { box-sizing: content-box; margin: -1000000px; border: 1000000px solid transparent }
.panel:has(.aimed-at) { overflow: clip }

/* During a drag this list is drawn as it was scrolled, but can't move. UnloadedPanel says why. */
#unloaded.held-still :global(ul.dragging) { overflow: clip }
#unloaded.held-still :global(ul.dragging > li:not(.lifted)) { top: calc(-1 * var(--scrolled)) }

/* The piece's number is its handle, which leaves its figures the whole width. */
.slot :global(li > button) {
  position: absolute;
  inset: 0 auto auto 0;
  z-index: 1;
  width: 2rem;
  min-width: 0;
  height: 2rem;
  min-height: 0;
  margin: 0;
  padding: 0;
  background: none;
}

.slot :global(li > button::before) { content: none }

.hint {
  position: absolute;
  inset: 0;
  display: grid;
  place-items: center;
  border: 1px dashed var(--input);
  border-radius: 5px;
  color: var(--muted-foreground);
  font-size: 0.75rem;
  pointer-events: none;
}

.slot:has(:global(li)) .hint { display: none }

@media (max-width: 1000px) {
  .board { grid-template-columns: minmax(0, 1fr) }
  aside { position: static; max-height: none }
}
