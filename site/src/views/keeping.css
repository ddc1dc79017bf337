fieldset { align-items: center; gap: 0.6rem; min-width: 0; margin: 0; padding: 0; border: 0 }
label { display: flex; flex-wrap: wrap; align-items: center; gap: 0.5rem; font-size: 0.9rem; font-weight: 400 }
input { width: 16rem }
