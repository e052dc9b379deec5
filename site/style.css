@import "stet/look";

@palette { color: #1f5f9e; gray: cool }

:root {
  --font-size: 15px;
  --radius: 8px;
  --crane: #f7b918;
  --night: #16222f;
  --steel: light-dark(#5b7189, #8ba2ba);
  --buried: #e0463a;
  --set-down: #f39a1e;
  --sky-high: light-dark(#b5d8f5, #0e1826);
  --sky-low: light-dark(#eef6fc, #1c2a3c);
  --timber: light-dark(#c99a5b, #96703f);
}

html, body { background: light-dark(#eef1f5, #10151b) }

.masthead {
  display: flex;
  align-items: center;
  gap: 0.75rem;
  padding: 0.6rem max(1.25rem, 50vw - 750px);
  border-bottom: 4px solid var(--crane);
  background: var(--night);
  color: white;
}

.masthead hgroup { flex: 1; min-width: 0 }
.masthead h1 { margin: 0; font-size: 1.1rem; line-height: 1.25 }

.masthead p {
  margin: 0;
  overflow: hidden;
  color: #b4c3d3;
  font-size: 0.85rem;
  text-overflow: ellipsis;
  white-space: nowrap;
}

.logo {
  display: grid;
  flex: none;
  place-items: center;
  width: 2.4rem;
  height: 2.4rem;
  border-radius: var(--radius);
  background: var(--crane);
  color: var(--night);
  font-size: 1.3rem;
}

main {
  display: grid;
  grid-template-columns: minmax(0, 1fr);
  gap: 0.9rem;
  padding: 0.9rem max(1.25rem, 50vw - 750px) 3rem;
}

[role="tab"] { gap: 0.4rem; font-weight: 600 }

.toolbar { display: flex; flex-wrap: wrap; align-items: center; gap: 0.5rem; margin-bottom: 0.75rem }
.toolbar button:not(.primary) { border: 1px solid var(--border); background: var(--card) }
.toolbar button:not(.primary):hover { background: var(--accent) }
.toolbar > p { flex: 1 1 20rem; margin: 0; font-size: 0.9rem }

.panel {
  display: flex;
  flex-direction: column;
  gap: 0.6rem;
  padding: 0.75rem 0.9rem 0.9rem;
  border: 1px solid var(--border);
  border-radius: var(--radius);
  background: var(--card);
}

.panel > header { display: flex; align-items: center; gap: 0.5rem; min-height: 1.9rem }
.panel > header .muted { font-size: 0.85rem }
.panel h2 { flex: 1; margin: 0; font-size: 1rem }

/* A message may name hundreds of trailers. */
.toast { align-items: safe center; max-height: 50dvh; overflow-y: auto }

.form-dialog { width: min(30rem, 100vw - 1.5rem) }
.form-dialog h2 { margin: 0; overflow-wrap: anywhere }
.form-dialog footer .ghost { margin-inline-end: auto }
.form-dialog textarea { min-height: 9rem; max-height: 40dvh }
.fields { display: grid; grid-template-columns: repeat(2, minmax(0, 1fr)); align-items: start; gap: 1rem }

/* A piece's turn in the lifting order. */
.lift {
  flex: none;
  min-width: 1.25rem;
  padding: 0 0.2rem;
  border-radius: 1rem;
  background: var(--foreground);
  color: var(--background);
  font-size: 0.7rem;
  font-weight: 700;
  line-height: 1.25rem;
  text-align: center;
}

/* Each kind of trouble has one color, wherever it's shown. */
[data-flag="buried"], [data-flag="too_long"], [data-flag="over_limit"] { --tone: light-dark(#c22a1e, #ff8a7e) }
[data-flag="set_down"] { --tone: light-dark(#a85400, #f8b04c); --paint: var(--set-down) }
[data-flag="long_on_short"] { --tone: light-dark(#8a3bc4, #d0a0ff) }

@media (max-width: 700px) {
  .masthead, main { padding-inline: 0.75rem }
  .masthead h1 { font-size: 0.95rem }
  .masthead { gap: 0.1rem }
  .logo, [role="tab"] svg { display: none }
  [role="tablist"] { justify-content: space-between; gap: 0.75rem }

  /* Where the four names don't fit on one line, each takes two. */
  [role="tab"] {
    flex: 0 1 auto;
    min-width: min-content;
    height: auto;
    padding-block: 0.3rem;
    font-size: 0.85rem;
    line-height: 1.2;
    white-space: normal;
  }
}

@media print {
  html, body { background: white }
  main { display: block; padding: 0 }
  .masthead, .toolbar, [role="tablist"] { display: none }
}
