@import "stet/look";

@palette { color: #1f5f9e; gray: cool }

:root {
  --font-size: 15px;
  --radius: 8px;
  --crane: #f7b918;
  --night: #16222f;
  --steel: light-dark(#5b7189, #8ba2ba);
  --timber: light-dark(#c99a5b, #96703f);
}

body { background: light-dark(#eef1f5, #10151b) }

.masthead {
  display: flex;
  align-items: center;
  gap: 0.75rem;
  padding: 0.6rem max(1.25rem, 50vw - 750px);
  border-bottom: 4px solid var(--crane);
  background: var(--night);
  color: white;
}

.masthead hgroup { flex: 1; min-width: 0 }
.masthead h1 { margin: 0; font-size: 1.1rem; line-height: 1.25 }

.masthead p {
  margin: 0;
  overflow: hidden;
  color: #b4c3d3;
  font-size: 0.85rem;
  text-overflow: ellipsis;
  white-space: nowrap;
}

.logo {
  display: grid;
  flex: none;
  place-items: center;
  width: 2.4rem;
  height: 2.4rem;
  border-radius: var(--radius);
  background: var(--crane);
  color: var(--night);
  font-size: 1.3rem;
}

main {
  display: grid;
  grid-template-columns: minmax(0, 1fr);
  gap: 0.9rem;
  padding: 0.9rem max(1.25rem, 50vw - 750px) 3rem;
}

@media (max-width: 700px) {
  .masthead, main { padding-inline: 0.75rem }
  .masthead h1 { font-size: 0.95rem }
  .logo { display: none }
}
