li { align-items: flex-start; margin-inline: -0.6rem; padding-inline: 0.6rem }
li.chosen { background: var(--muted); box-shadow: inset 2px 0 var(--primary) }
.traveler { position: relative; display: grid; flex: 1 1 0; gap: 0.2rem; overflow-wrap: anywhere }
.traveler small { white-space: normal }
.traveler p { margin: 0 }
.traveler button { position: static; font-weight: 600; text-align: start }
.traveler button:disabled { opacity: 1 }

/* The name's button covers the traveler's whole row. */
.traveler button::after { content: ""; position: absolute; inset: 0 }
