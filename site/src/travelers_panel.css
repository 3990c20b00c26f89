li { flex-direction: column; align-items: stretch; gap: 0.3rem; margin-inline: -0.6rem; padding-inline: 0.6rem }
li.chosen { background: var(--muted); box-shadow: inset 2px 0 var(--primary) }
.traveler { position: relative; display: grid; flex: none; gap: 0.2rem; overflow-wrap: anywhere }
.traveler small { white-space: normal }
.settlement p { margin: 0 }
.traveler button { position: static; font-weight: 600; text-align: start }
.traveler button:disabled { opacity: 1 }
.handling { display: flex; flex: none; align-items: center; gap: 0.5rem }

/* The name's button covers all that's said about the traveler. */
.traveler button::after { content: ""; position: absolute; inset: 0 }
