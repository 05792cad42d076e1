h2 { display: flex; align-items: center; gap: 0.5rem; color: var(--doubt); font-size: 1.15rem; }
p { font-size: 0.875rem; }

article, .reminder {
  border: 1px solid color-mix(in srgb, var(--doubt) 35%, var(--sheet));
  border-radius: var(--radius);
  background: color-mix(in srgb, var(--doubt) 6%, var(--sheet));
}

article { padding: 0.7rem 0.5rem 0.3rem 0.8rem; }
.suspects { padding: 0.7rem 0.5rem 0.3rem 0.8rem; border-radius: var(--radius); background: var(--paper-shaded); }
.suspects p { padding-bottom: 0.4rem; font-weight: 600; }
.reminder { flex: none; width: 100%; margin-bottom: -0.6rem; color: var(--doubt); }
