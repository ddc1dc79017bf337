aside {
  position: sticky;
  top: 1.25rem;
  max-height: calc(100dvh - 2.5rem);
  overflow-y: auto;
  overscroll-behavior: contain;
  background: var(--paper);
  box-shadow: 0 1px 2px #0003, 0 10px 30px #3b230f22;
}

@media (width < 72rem) {
  aside {
    position: fixed;
    inset: auto 0 0;
    z-index: 5;
    max-height: 52dvh;
    padding-inline: max(0px, 50% - 18rem);
    border-top: 2px solid var(--print);
    box-shadow: 0 -8px 24px #0003;
  }

  aside.idle { display: none }
}

@media print {
  aside { display: none }
}
