p { color: var(--faint); font-size: 0.92rem; line-height: 1.45 }
p + p { padding-top: 0.7rem; border-top: 1px solid var(--rule) }
strong { display: block; color: var(--print); font: 700 1.08rem / 1.5 var(--font-heading) }
button { display: block; height: auto; margin-top: 0.5rem; white-space: normal }
.pen { color: var(--pen) }
.marked { background: var(--marker) }
.penciled-words { color: var(--pencil) }
.red { color: var(--red) }
