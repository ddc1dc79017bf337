.accounts { display: block; margin: 0; font-size: 0.93rem }

.accounts > div {
  display: flex;
  justify-content: space-between;
  align-items: center;
  gap: 1rem;
  padding: 0.45rem 0.7rem;
  border-top: 1px solid var(--rule);
}

dt { display: flex; align-items: center; gap: 0.4rem; color: inherit; font: inherit }
dd { margin: 0; font-weight: 700 }
.accounts > .kept { border: 1px solid var(--green); color: var(--green); font-weight: 600 }
.accounts > .kept + div { border: 0 }
.accounts > .total { border-top: 3px double var(--print) }
.short { color: var(--red) }
