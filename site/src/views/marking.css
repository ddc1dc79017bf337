.marking { padding: 0.4rem 0.7rem; border-top: 1px solid var(--rule) }

/* The way back keeps to the far side, so that a double press can't land on it. */
.back { justify-content: end }

/* It's all in lines, since a printer leaves out backgrounds. */
.stamp {
  display: inline-flex;
  align-items: center;
  gap: 0.4em;
  padding: 0 0.4em;
  border: 2px solid;
  border-radius: 3px;
  color: var(--green);
  font: 700 0.72rem / 1.5 var(--font-sans, sans-serif);
  letter-spacing: 0.07em;
  text-transform: uppercase;
  white-space: nowrap;
}
