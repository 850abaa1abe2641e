.house-rules { display: grid; gap: 0.9rem; margin: 1rem 0 0.5rem; padding-left: 1.75rem; }
.house-rules li { padding-left: 0.3rem; }
.house-rules li::marker { color: var(--primary-text); font: 700 1.1rem var(--font-heading); }

input { flex: none; width: 5rem; }
