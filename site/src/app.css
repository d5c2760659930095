.game {
  display: grid;
  grid-template: auto minmax(0, 1fr) / minmax(0, 1fr);
  gap: 0.7rem;
  height: 100dvh;
  min-height: 40rem;
  max-width: 110rem;
  margin: auto;
  padding: 0.6rem 0.9rem 0.9rem;
}

header { display: flex; align-items: center; gap: 0.25rem 1rem }
h1 { margin: 0; color: var(--brass); font-size: 1.55rem; white-space: nowrap }
.extras { display: flex; margin-inline-start: auto }

.desk {
  display: grid;
  grid-template: minmax(0, 1fr) / minmax(0, 3fr) 14rem minmax(0, 2.15fr);
  gap: 0.7rem;
  height: 100%;
  margin: 0;
  padding: 0;
}

aside { display: flex; flex-direction: column; gap: 0.7rem; overflow-y: auto }
