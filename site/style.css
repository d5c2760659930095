@import "stet/look";

@palette { color: #e2ac48; gray: warm }

:root {
  --radius: 10px;
  --font-size: 14px;
  --font-heading: "Iowan Old Style", "Palatino Linotype", Palatino, Georgia, serif;

  /* These are the metals and inks that the drawings share. */
  --brass: #e9b850;
  --copper: #d9773f;
  --steel: #e6ecf2;
  --outline: #2b1d14;
  --trace: #7dffd4;
  --alarm: #ff5a4d;
  --rod: var(--brass);
  --crank: var(--copper);
}

/* Toasts are about the board, so they appear over it. */
.toasts { --toasts-inset: auto auto 7rem 1.6rem }

/* Each limb has its color, in the timing chart and on its hoof. */
.near_fore { --limb: #ffd166 }
.far_fore { --limb: #ff9aa8 }
.near_hind { --limb: #6fd3ff }
.far_hind { --limb: #bda6ff }

.panel {
  padding: 0.7rem 0.85rem;
  border: 1px solid var(--border);
  border-radius: var(--radius);
  background: var(--card);
}

.panel h2 { margin: 0 0 0.5rem; font-size: 1.2rem }
