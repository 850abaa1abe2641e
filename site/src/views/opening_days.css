.rows:empty { display: none; }

.weekdays { display: grid; grid-template-columns: repeat(auto-fill, minmax(7.5rem, 1fr)); gap: 0.5rem; margin: 0; }
.weekdays label { margin: 0; }

.closure-days label { flex: 1 1 9rem; margin: 0; }
.closure-days input { width: 100%; }

small { display: block; overflow-wrap: anywhere; }
