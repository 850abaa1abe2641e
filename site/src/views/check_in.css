.bench { --picture-size: 5.5rem; display: flex; align-items: center; gap: 1.25rem; }

.checklist {
  display: grid;
  flex: 1;
  grid-template-columns: repeat(auto-fill, minmax(8rem, 1fr));
  gap: 0.4rem;
  margin: 0;
}

.checklist label {
  align-items: center;
  width: auto;
  margin: 0;
  padding: 0.6rem 0.7rem;
  border: 1px dashed var(--input);
  border-radius: 8px;
  cursor: pointer;
  overflow-wrap: anywhere;
}

.checklist label:has(:checked) { border: 1px solid var(--success-mark); background: var(--success-soft); }
