.history { display: grid; gap: 0.6rem; overflow-y: auto; max-height: 20rem; margin: 0; padding: 0; list-style: none }
li { margin: 0; border-left: 2px solid var(--border); padding-left: 0.7rem; overflow-wrap: anywhere }
p { margin: 0 }
