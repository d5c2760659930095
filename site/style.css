@import "stet/look";

@palette { color: #e2ac48; gray: warm }

:root {
  --radius: 10px;
  --font-size: 14px;
  --font-heading: "Iowan Old Style", "Palatino Linotype", Palatino, Georgia, serif;

  /* These are the metals and inks that the drawings share. */
  --brass: #e9b850;
  --copper: #d9773f;
  --steel: #e6ecf2;
  --outline: #2b1d14;
  --trace: #7dffd4;
  --alarm: #ff5a4d;
  --rod: var(--brass);
  --crank: var(--copper);
}

/* Toasts are about the board, so they appear over it. */
.toasts { --toasts-inset: auto auto 7rem 1.6rem }
