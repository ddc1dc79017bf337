.note { padding: 0.6rem 0.7rem; border-top: 1px solid var(--rule); background: var(--tint); font-size: 0.88rem }
.note.pending { background: color-mix(in srgb, var(--red) 7%, var(--paper)) }
.note p + p { margin-top: 0.2rem }
.tools { margin-top: 0.55rem }
.trouble { color: var(--red) }
.fine { color: var(--green) }

/* Undo keeps to the far side, so that a double press of its neighbor can't land on it. */
.tools > :last-child { margin-left: auto }
