.gain {
  display: grid;
  flex: none;
  place-items: center;
  width: 2.6rem;
  height: 2.9rem;
  background: var(--tile-restored);
  clip-path: polygon(50% 0, 100% 25%, 100% 75%, 50% 100%, 0 75%, 0 25%);
  font-weight: 700;
  white-space: nowrap;
}
.gain.nothing { background: var(--muted); color: var(--muted-foreground) }

.claim { --tone: var(--claimed); color: var(--tone); background: color-mix(in srgb, var(--tone) 12%, transparent); white-space: normal; max-width: 100% }
.claim.overdue { --tone: var(--down) }
