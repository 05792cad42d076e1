.diagram { display: grid; grid-template: auto minmax(0, 1fr) auto / minmax(0, 1fr); height: 100%; background: var(--paper); }
.frame { position: relative; min-height: 0; }
.empty { align-content: center; justify-content: center; height: 100%; border: 0; }
#sequence { width: 100%; height: 100%; overflow: visible; user-select: none; touch-action: none; }

.course rect { fill: none; }
.course.shaded rect { fill: var(--paper-shaded); }
.course-name { fill: var(--ink); font: 600 18px var(--font-heading); }
.course-years { fill: var(--faint-ink); font-size: 12px; }

footer {
  display: flex;
  flex-wrap: wrap;
  align-items: center;
  justify-content: space-between;
  gap: 0.5rem 1.5rem;
  padding: 0.6rem 1.25rem;
  border-top: 1px solid var(--rule);
  color: var(--faint-ink);
  font-size: 0.85rem;
}

@media (width < 760px) {
  footer { gap: 0.2rem; padding: 0.4rem 0.75rem; font-size: 0.7rem; }
}
