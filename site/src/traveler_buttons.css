.traveler-buttons { --gap: 0.25rem; flex-wrap: nowrap; justify-content: flex-end; margin-inline-start: auto }
.handler:not(.badge) { display: inline-block; min-width: 4rem; white-space: normal; overflow-wrap: anywhere }
