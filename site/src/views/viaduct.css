.viaduct { min-height: 100%; background: var(--paper); }
#elevation { width: 100%; max-height: 65dvh; user-select: none; touch-action: none; }

.controls { display: flex; flex-wrap: wrap; align-items: center; gap: 0.5rem 1.25rem; min-height: 2.5rem; }
.controls input, .controls p { flex: 1 1 10rem; width: auto; margin: 0; }
.controls small, .controls button { width: 11.5rem; }
h2 { min-width: 11.5rem; margin: 0; font-size: 1.4rem; }

.roll { display: grid; grid-template-columns: repeat(auto-fit, minmax(12rem, 1fr)); gap: 1rem 1.5rem; }
h3 { margin: 0 0 0.5rem; padding-bottom: 0.3rem; border-bottom: 1px solid var(--rule); color: var(--faint-ink); font-size: 0.85rem; }
ul { display: flex; flex-wrap: wrap; gap: 0.35rem 1rem; margin: 0; padding: 0; font-size: 0.85rem; }
li { display: flex; align-items: center; gap: 0.4rem; margin: 0; }
