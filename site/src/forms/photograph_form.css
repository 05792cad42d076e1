h3 { margin: 0; font-size: 1rem; }
textarea { min-height: 0; }

/* The works scroll by themselves, so that Save and any refusal stay in sight. */
.answers { max-height: max(9rem, 100dvh - 31rem); overflow-y: auto; border-block: 1px solid var(--rule); }

.answer { display: flex; flex-wrap: wrap; justify-content: space-between; padding: 0.4rem 0.25rem 0; font-size: 0.875rem; }
.answer + .answer { border-top: 1px solid var(--rule); }
.answer strong { width: 100%; overflow-wrap: anywhere; }
.answer label { padding-block: 0.5rem; font-weight: 400; }
.answer input { scroll-margin-block: 2.5rem; }
