.figure {
  display: inline-block;
  width: auto;
  min-height: 0;
  margin: 0 -0.2em;
  padding: 0.1em 0.2em;
  border-radius: 3px;
  color: inherit;
  font: inherit;
  white-space: nowrap;
  vertical-align: baseline;
  text-decoration: underline dotted color-mix(in srgb, currentColor 45%, transparent) 1px;
  text-underline-offset: 0.25em;
  cursor: pointer;
}

.figure.penciled { background: color-mix(in srgb, var(--pencil) 11%, transparent); color: var(--pencil); text-align: right }

/* The old figure only has room in a column. In a sentence, the color alone marks the change. */
del { display: none; color: var(--faint); font-size: 0.7rem; font-weight: 400; line-height: 1 }
:global(td:not([colspan])) > .figure del { display: block }

.figure:hover { background: color-mix(in srgb, var(--marker) 50%, transparent) }
.figure.open { background: var(--marker) }
.figure.source { box-shadow: inset 0 0 0 2px var(--marker) }

@media print {
  .figure { text-decoration: none }
}
