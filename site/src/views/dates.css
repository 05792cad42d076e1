.listing :global(.bar-cell) { width: 48%; }
.listing :global(tr:has(.chosen)) { --row-background: var(--paper-shaded); }
.work { display: flex; align-items: center; gap: 0.5rem; }
h2 { margin: 0; font-size: 1.15rem; }
.photographs { display: grid; grid-template-columns: minmax(0, 1fr); gap: 0.75rem; }
p { margin: 0; font-size: 0.85rem; }

.track { position: relative; width: 100%; min-width: 12rem; height: 1.3rem; }
.track > * { position: absolute; }
.year { translate: -50%; }
.rule { inset-block: -0.5rem; border-left: 1px solid var(--rule); }

.bar {
  inset-block: 0.2rem;
  min-width: 5px;
  border-radius: 2px;
  background: light-dark(#d9b995, #e0c7a9);
  mask: linear-gradient(to right, var(--start, #000), #000 35% 65%, var(--end, #000));
}

.recorded { background: light-dark(#7d4526, #b0643a); }
.open-start { --start: transparent; }
.open-end { --end: transparent; }
