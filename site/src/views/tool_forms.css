.pictures { --picture-size: 2.25rem; display: grid; grid-template-columns: repeat(7, 1fr); gap: 0.2rem; }
.pictures button { display: grid; place-items: center; min-width: 0; padding: 0.35rem 0; border-radius: 8px; }
.pictures button[aria-pressed="true"] { background: var(--selected); box-shadow: inset 0 0 0 2px var(--ring); }

.pair { display: grid; grid-template-columns: 1fr 1fr; gap: 1rem; }
.pair label { margin: 0; }
.pair input { width: 100%; }

.pieces-field { display: grid; gap: 0.4rem; }
