.board {
  display: grid;
  grid-template-columns: repeat(auto-fill, minmax(min(21rem, 100%), 1fr));
  gap: 1rem;
  padding: 0;
  list-style: none;
}
.card { position: relative; display: flex; flex-direction: column; gap: 0.8rem; margin: 0 }
.card:hover, .card:focus-within { border-color: var(--ring) }
.card h2, .card p { margin: 0 }
.card h2 a { color: inherit; text-decoration: none }

/* The flight's link covers its whole card. */
.card h2 a::after { content: ""; position: absolute; inset: 0 }

.promise { --small-height: 4rem; display: grid; grid-template-columns: min-content 1fr; align-items: end; gap: 0.5rem }
.promise > :first-child { min-width: 9.5rem }
.promise strong { color: var(--primary-text); font-size: 2rem; line-height: 1.15 }
.odds { display: grid; gap: 0.4rem; margin-top: auto; border-top: 1px solid var(--border); padding-top: 0.8rem }

.stranded { max-width: none; margin-bottom: 1rem }
.stranded a { color: inherit; font-weight: 600 }
