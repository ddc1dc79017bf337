ol { margin: 0; padding: 0; list-style: none }
li { margin: 0; scroll-margin: 3.5rem }
.uses { padding-top: 0.7rem; border-top: 1px dashed var(--rule) }
