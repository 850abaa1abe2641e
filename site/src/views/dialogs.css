.verdict {
  display: grid;
  align-content: center;
  gap: 0.2rem;
  min-height: 7.5rem;
  padding: 0.8rem 1rem 0.8rem 3.2rem;
  border-radius: 8px;
  clip-path: polygon(1.75rem 0, 100% 0, 100% 100%, 1.75rem 100%, 0 72%, 0 28%);
  background:
    radial-gradient(circle at 1.4rem 50%, var(--popover) 6px, #0003 6.5px 10px, transparent 10.5px),
    var(--fill);
  color: var(--on-fill);
}

.at-desk { --fill: var(--secondary); --on-fill: var(--foreground); }

.verdict strong { font: 700 1.2rem var(--font-heading); }
.verdict :global(p) { margin: 0; color: inherit; font-size: 0.9rem; }
