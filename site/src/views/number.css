.figure {
  display: inline-block;
  width: auto;
  min-height: 0;
  margin: 0 -0.2em;
  padding: 0.1em 0.2em;
  border-radius: 3px;
  color: inherit;
  font: inherit;
  white-space: nowrap;
  vertical-align: baseline;
  text-decoration: underline dotted color-mix(in srgb, currentColor 45%, transparent) 1px;
  text-underline-offset: 0.25em;
  cursor: pointer;
}

.figure:hover { background: color-mix(in srgb, var(--marker) 50%, transparent) }
.figure.open { background: var(--marker) }
.figure.source { box-shadow: inset 0 0 0 2px var(--marker) }
