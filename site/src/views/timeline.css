.scroller { overflow-x: auto; }
.chart { display: grid; grid-template-columns: auto 1fr; align-items: center; column-gap: 0.8rem; min-width: 40rem; }

.axis { position: relative; grid-column: 2; height: 1.5rem; margin-top: 0.5rem; }
.axis span { position: absolute; translate: -50%; color: var(--muted-foreground); font-size: 0.8rem; white-space: nowrap; }
.axis b { color: var(--foreground); }

.lane { position: relative; height: 2.9rem; }
.lane i { position: absolute; inset-block: 0; border-left: 1px solid var(--border); }
.lane i:first-of-type { border-color: var(--foreground); }

.closed { position: absolute; inset-block: 0; background: color-mix(in srgb, var(--foreground) 13%, transparent); }

.bar, .mending {
  position: absolute;
  top: 0.45rem;
  height: 2rem;
  margin-inline: 1px;
  overflow: hidden;
  border-radius: 6px;
  font-size: 0.85rem;
  line-height: 2rem;
  text-decoration: none;
  text-indent: 0.5rem;
  text-overflow: ellipsis;
  white-space: nowrap;
}

.bar { background: var(--fill); color: var(--on-fill); }

.stage-expected {
  --fill: var(--muted);
  --on-fill: var(--foreground);
  outline: 1px dashed var(--input);
  outline-offset: -1px;
}

.stage-expected:focus-visible { outline: 2px solid var(--ring); }

.mending {
  inset-inline: 0;
  background: repeating-linear-gradient(135deg, var(--destructive-soft) 0 8px, var(--card) 8px 16px);
  color: var(--destructive);
}
