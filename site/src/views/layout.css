.practice {
  display: flex;
  flex-wrap: wrap;
  align-items: center;
  gap: 0.5rem;
  margin-bottom: 1.4rem;
  padding: 0.45rem 0.5rem 0.45rem 0.9rem;
  border-radius: 10px;
  background: var(--selected);
  font-size: 0.875rem;
}

.practice p { flex: 1 1 20rem; max-width: none; margin: 0; }
.practice button { background: var(--card); box-shadow: 0 1px 2px #0003; }
.practice button:hover { background: var(--secondary); }

.date-question { margin-bottom: 1.4rem; }
.date-question .stack { gap: 0.4rem; justify-items: start; align-items: start; }
.date-question p { margin: 0; max-width: none; }
