header p { display: flex; align-items: center; gap: 0.25rem; font-size: 0.85rem }

table { width: 100%; margin: 0; border-collapse: collapse; font-size: 0.93rem }
th, td { padding: 0.25rem 0.4rem; border: 0; text-align: right; vertical-align: middle }
tr { border-top: 1px solid var(--rule) }
thead tr { border: 0 }
tr > :first-child { padding-left: 0.7rem; text-align: left }
tr > :last-child { padding-right: 0.7rem }
th[scope="row"] { width: 100%; color: inherit; font: inherit; white-space: normal }
tfoot tr { border-top: 3px double var(--print) }

.percent { color: var(--faint); font-size: 0.82rem }
.weight { font-weight: 700 }
.add, .made { color: var(--red); font-weight: 700; line-height: 1.1; white-space: nowrap }
.add > :global(.figure) { margin-left: 0 }
.add small { display: block; color: var(--faint); font-size: 0.72rem; font-weight: 400 }
.over { --pen: var(--red); --box: color-mix(in srgb, var(--red) 9%, var(--paper)) }

/* The additions need the room that the percentages had. */
table:has(.add) tr > :nth-child(2) { display: none }

.done { border: 3px double var(--green) }
.done > header { background: color-mix(in srgb, var(--green) 12%, var(--paper)) }
.done > header p { margin-left: auto }
.done table { color: var(--faint) }
