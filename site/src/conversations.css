.notes { display: grid; gap: .5rem }
.note { justify-self: end; max-width: 85%; padding: .5rem .85rem; border-radius: 1rem 1rem .25rem; background: var(--selected) }
.note.theirs { justify-self: start; border-radius: 1rem 1rem 1rem .25rem; background: var(--secondary) }
.note p { margin: 0 }
form > div { flex: 1 1 8rem }
