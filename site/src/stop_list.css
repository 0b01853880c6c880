.itinerary { display: grid; gap: 0.4rem }
.route-start, .no-route { margin: 0; font-size: 0.85rem }

.stops { margin: 0 }
.stops > li { flex-wrap: wrap; align-items: start; gap: 0.5rem 0.65rem }
.about { display: grid; flex: 1 1 0; justify-items: start; gap: 0.15rem; overflow-wrap: anywhere }
.about a { font-weight: 600 }
.about .note { margin: 0.15rem 0; font-size: 0.85rem }
.leg { font-size: 0.9rem }
.place {
  display: grid;
  flex: none;
  place-items: center;
  width: 1.6rem;
  height: 1.6rem;
  border-radius: 50%;
  background: var(--foreground);
  color: var(--background);
  font-size: 0.85rem;
  font-weight: 700;
}

.totals { display: grid; gap: 0.2rem; margin: 0; padding-top: 0.6rem; border-top: 1px solid var(--border); font-size: 0.9rem }
.totals > div { display: flex; align-items: baseline; justify-content: space-between; gap: 1rem }
.totals dt { flex: none; font-weight: 400; color: var(--muted-foreground) }
.totals dd { margin: 0; font-weight: 600; text-align: end }
