.bread { display: flex; align-items: center; gap: 0.5rem; font-weight: 600 }
