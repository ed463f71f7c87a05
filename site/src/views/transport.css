.transport {
  display: flex;
  flex-wrap: wrap;
  align-items: center;
  gap: 0.5rem;
  padding: 0.5rem 0.75rem;
  border-radius: 0 0 12px 12px;
  background: var(--card);
}

.primary { min-width: 9.5rem; }

label {
  display: flex;
  flex: 1 1 13rem;
  align-items: center;
  gap: 0.75rem;
  margin-inline: 0.5rem;
  color: var(--muted-foreground);
  white-space: nowrap;
}

input { flex: 1; min-width: 0; }
