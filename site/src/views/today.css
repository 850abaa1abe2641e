.closed-today { max-width: none; margin-block: 0 1.4rem; overflow-wrap: anywhere; }
