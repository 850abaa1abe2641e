.pegboard {
  --picture-size: 5.5rem;
  display: grid;
  grid-template-columns: repeat(auto-fill, minmax(min(10.5rem, 42%), 1fr));
  gap: 1.5rem 0.75rem;
  margin-bottom: 0;
  padding: 1.5rem 1rem 1.25rem;
  list-style: none;
  border: 6px solid var(--board-frame);
  border-radius: 12px;
  background:
    radial-gradient(circle, var(--board-hole) 2px, transparent 2.6px) 0 0 / 22px 22px,
    var(--board);
  box-shadow: inset 0 2px 10px #0003;
}

.peg { display: grid; justify-items: center; color: var(--foreground); text-decoration: none; }

.peg :global(.picture) {
  filter: drop-shadow(2px 4px 2px #0004);
  transform-origin: 50% 0;
  transition: rotate 0.25s;
}

.peg:hover :global(.picture) { rotate: -6deg; }

.plate {
  display: grid;
  min-width: 80%;
  margin-top: 0.6rem;
  padding: 0.35rem 0.5rem;
  border-radius: 4px;
  background: var(--card);
  box-shadow: 0 1px 3px #0005;
  text-align: center;
  overflow-wrap: anywhere;
}

.plate small { color: var(--muted-foreground); }

.tags {
  display: flex;
  flex-wrap: wrap;
  justify-content: center;
  gap: 0.3rem;
  margin-top: 0.3rem;
  filter: drop-shadow(0 1px 1px #0006);
}

.tag {
  display: inline-block;
  flex: none;
  min-width: 1.5rem;
  padding: 0.7rem 0.25rem 0.15rem;
  clip-path: polygon(30% 0, 70% 0, 100% 22%, 100% 100%, 0 100%, 0 22%);
  background: radial-gradient(circle at 50% 0.4rem, #0007 2px, transparent 2.5px), var(--fill);
  color: var(--on-fill);
  font-size: 0.8rem;
  font-weight: 700;
  line-height: 1.3;
  text-align: center;
}

/* A notch tells this from the shelf's tag, for those who can't tell red from green. */
.tag.at-repair { clip-path: polygon(30% 0, 70% 0, 100% 22%, 100% 100%, 50% 84%, 0 100%, 0 22%); }

.legend { display: flex; flex-wrap: wrap; gap: 0.25rem 1rem; margin-block: 0; padding: 0; color: var(--muted-foreground); }
.legend li { display: flex; align-items: center; gap: 0.4rem; margin: 0; }
.swatch { width: 0.75rem; height: 0.75rem; border-radius: 3px; background: var(--fill); }

input[type="search"] { width: 16rem; }

.strip {
  grid-auto-columns: minmax(8.75rem, 11.5rem);
  grid-auto-flow: column;
  grid-template-columns: none;
  overflow-x: auto;
}

@media (max-width: 30rem) {
  .pegboard { --picture-size: 4rem; padding: 1rem 0.5rem; }
  /* Part of a third tool shows, as a sign that there are more. */
  .strip { grid-auto-columns: 36%; }
  .legend { gap: 0.25rem 0.6rem; font-size: 0.8rem; }
}
