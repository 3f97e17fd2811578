.ground-warning > div { flex: 1; min-width: 0 }
.ground-warning p { max-width: none; margin: 0 }

/* A long list scrolls, so that it doesn't push the piles off the screen. */
ul {
  display: grid;
  grid-template-columns: repeat(auto-fill, minmax(min(16rem, 100%), 1fr));
  gap: .5rem 1rem;
  max-height: 12rem;
  margin: .5rem 0 0;
  padding: 0;
  overflow-y: auto;
  color: var(--foreground);
  list-style: none;
}

li { margin: 0 }
