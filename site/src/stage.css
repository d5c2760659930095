#stage {
  display: flex;
  flex-direction: column;
  overflow: hidden;
  border: 1px solid var(--border);
  border-radius: var(--radius);
  background: var(--card);
}

.picture { position: relative; flex: 1; min-height: 0 }

#progress {
  position: absolute;
  inset: 0.6rem auto auto 0.6rem;
  margin: 0;
  padding: 0.2rem 0.7rem;
  border-radius: 1rem;
  background: #14110ecc;
  font-variant-numeric: tabular-nums;
}

footer {
  display: flex;
  flex-direction: column;
  gap: 0.5rem;
  min-height: 13.6rem;
  padding: 0.7rem 0.9rem 0.8rem;
  outline: none;
}

h2 { margin: 0 0 0.2rem; font-size: 1.35rem }
#report { flex: 1 }
#report p { margin: 0 }
#report small { display: block; margin-top: 0.15rem }

input { width: 100%; min-height: 0; margin: 0 }

.buttons { display: flex; gap: 0.5rem }
.buttons button { flex: 1; min-height: 2.8rem }
.buttons .primary { font-size: 1.1rem; font-weight: 600 }
