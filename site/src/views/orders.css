.bread { display: flex; align-items: center; gap: 0.5rem; font-weight: 600 }

/* The third column is "What if". */
@media print {
  .orders :global(tr > :nth-child(3)) { display: none }
}
