@import "stet/look";

@palette { color: #3d5a66; gray: warm; buttons: ink }

:root {
  --radius: 6px;
  --font-heading: "Iowan Old Style", "Palatino Linotype", Palatino, Georgia, "Liberation Serif", serif;

  --paper: light-dark(#f7f2e8, #1f1d1a);
  --paper-shaded: light-dark(#f0e9db, #262320);
  --sheet: light-dark(#fffdf8, #322e29);
  --ink: light-dark(#2f2a24, #ece5d8);
  --faint-ink: light-dark(#6b6152, #b0a694);
  --rule: light-dark(#d9cfbb, #453f37);
  --doubt: light-dark(#b8301f, #ff8f7d);
}

h1, h2 { font-family: var(--font-heading); }

.material-stone { --material: #d2a183; }
.material-patch { --material: #a7b58c; }
.material-mortar { --material: #e6d49f; }
.material-iron { --material: #8798a6; }
.material-concrete { --material: #c3c1ba; }
.material-opening { --material: #b9a0b4; }

.order-earlier { --order: light-dark(#96580a, #e8b563); }
.order-later { --order: light-dark(#22628f, #86bfe8); }
.order-together { --order: light-dark(#3d7035, #9bcf8d); }
.order-unordered { --order: var(--faint-ink); }

/* A box's name may cover the next box, which has to stay within reach. */
.app:has(#sequence:hover) :is(.hint, .hint *) { pointer-events: none; }
