import ../rules/book { Shape }

// A small drawing of a baked loaf.
pub view Loaf(shape: Shape) {
  <svg viewBox="0 0 40 24" aria-hidden="true">
    match shape {
      :boule => {
        <path class="crust" d="M6 18C6 8 13 3 20 3s14 5 14 15c0 3-5 4-14 4S6 21 6 18z"/>
        <path class="score" d="M13 9q8 1 13 7M27 9q-8 1-13 7"/>
      }
      :batard => {
        <path class="crust" d="M2 17C4 9 12 6 20 6s16 3 18 11c0 4-9 5-18 5S2 21 2 17z"/>
        <path class="score" d="M10 15q10-7 21-2"/>
      }
      :baguette => {
        <path class="crust" d="M3 16 34 3c5-1 7 4 3 6L6 22c-5 1-7-4-3-6z"/>
        <path class="score" d="m8 18.5 4-3.5M17 14.7l4-3.5M26 11l4-3.5"/>
      }
      :tin => {
        <path class="crust" d="M9 22 8 12C3 9 7 2 20 2s17 7 12 10l-1 10z"/>
        <path class="score" d="M12 8h.5M17 6h.5M22 8.5h.5M27 6.5h.5M12 13h16"/>
      }
    }
  </svg>
}
