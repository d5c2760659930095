.toolbar {
  display: flex;
  flex-wrap: wrap;
  justify-content: space-between;
  gap: 0.3rem;
  padding: 0.5rem;
}

.segmented button { padding-inline: 0.6rem }
.segmented button[aria-pressed="true"] { color: var(--brass) }
.actions { display: flex }

@container (width < 36rem) {
  .segmented button { flex-direction: column; gap: 0; height: auto; padding: 0.25rem 0.3rem; font-size: 0.75rem }
}
