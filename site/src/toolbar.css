.toolbar {
  display: flex;
  flex-wrap: wrap;
  align-items: center;
  gap: 8px;
  padding: 8px 12px;
  border-bottom: 1px solid var(--border);
}

.snap { margin-inline: 8px auto; font-size: 0.85rem }

.verdict { display: flex; align-items: center; gap: 6px; margin: 0 6px; font-size: 0.9rem; font-weight: 600 }
.verdict.clean { color: var(--good) }

@media (max-width: 640px) {
  .snap { margin-inline: auto 0 }
  .verdict { flex: 1 1 50%; margin: 0 }
}
