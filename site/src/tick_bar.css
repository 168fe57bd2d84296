.tick-bar {
  position: sticky;
  /* The bars are the header, which is 3.25rem, and on a phone the nav that this has to clear. */
  bottom: calc(var(--look-bars) - 2.75rem);
  display: flex;
  flex-wrap: wrap;
  gap: 0.5rem 1rem;
  justify-content: space-between;
  padding: 0.6rem 0.9rem;
  box-shadow: 0 2px 12px #0003;
}
.tick-bar p { margin: 0 }

@media (width < 40rem) {
  .actions { flex: 1 1 auto; flex-wrap: nowrap; align-items: stretch }
  .actions button { flex: 1 1 auto; height: auto; min-height: 2.75rem; white-space: normal; line-height: 1.15 }
}
