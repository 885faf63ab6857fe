ul { margin: 0; padding: 0; font-size: 0.88rem; list-style: none }

li {
  display: flex;
  align-items: center;
  justify-content: space-between;
  gap: 0.6rem;
  margin: 0;
  padding-block: 0.35rem;
  border-top: 1px solid var(--border);
}

li > :global(:not(:first-child)) { flex: none }
b { margin-inline-end: 0.3rem }

.lowers { --dashes: 6 5 }
.right { color: var(--right) }
.indirect { color: var(--forced) }
.backwards, .unfounded { color: var(--wrong) }
