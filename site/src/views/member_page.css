.panel { outline: none; }
.wait { display: grid; gap: 0.6rem; padding-block: 0.75rem; }
.wait + .wait { margin-top: 0.25rem; border-top: 1px solid var(--border); }
.wait > * { margin: 0; }

.queue {
  --picture-size: 3.5rem;
  display: flex;
  align-items: center;
  gap: 1rem;
  padding: 0.6rem 0.9rem;
  border-radius: 10px;
  background: var(--paper);
}

.queue ol { display: flex; flex-wrap: wrap; gap: 0.15rem; margin: 0; padding: 0; }
.queue li { display: grid; justify-items: center; gap: 0.15rem; min-width: 3.6rem; margin: 0; padding: 0.45rem 0.2rem 0.25rem; border-radius: 8px; }
.queue li :global(.avatar) { width: 2.25rem; height: 2.25rem; }
.queue small { color: var(--muted-foreground); font-size: 0.75rem; }
.skipped :global(.avatar) { filter: grayscale(1); opacity: 0.55; }
.mine { background: var(--card); box-shadow: 0 0 0 2px var(--ring); }
.mine small { color: var(--foreground); font-weight: 700; }

@media (max-width: 30rem) {
  .queue { padding: 0.4rem; }
  .queue :global(.picture) { display: none; }
  .queue li { min-width: 3.3rem; }
}
