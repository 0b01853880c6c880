@import "stet/look";

/* Water blue on the sand of the pampa. Amber is kept for what a repair would gain. */
@palette { color: #0b6a8a; gray: warm }

:root {
  --ground: light-dark(#f6f1e6, #14181c);
  --tile-complete: light-dark(#a5d5e0, #17495a);
  --tile-lost: light-dark(#fffdf8, #1b2025);
  --tile-lost-edge: light-dark(#d8cdb6, #394149);
  --tile-restored: light-dark(#ffd166, #85610f);
  --working: light-dark(#0b5570, #8fd8ec);
  --down: light-dark(#c4302b, #ff7b72);
  --claimed: light-dark(#6741c9, #b9a2ff);
  --gain: light-dark(#8a5700, #ffd166);
}

/* Signing in */
.sign-in { width: 100%; max-width: 24rem; margin-inline: auto }
.sign-in hgroup { text-align: center }
.doorway { padding-top: 10dvh }
.signed-out { visibility: hidden }
.sign-in-again { width: 26rem; border: 0; background: none; box-shadow: none }
.sign-in-again[open] { display: grid; gap: 1rem }
.sign-in-again > .row { order: -1 }
.sign-in-again::backdrop { background: var(--background) }

/* The frame */
.shell > header { padding-inline: 1.25rem }
.account-link { display: flex; align-items: center; gap: 0.5rem; color: inherit; text-decoration: none }
.account-name { max-width: 12rem; overflow: hidden; text-overflow: ellipsis; white-space: nowrap }

/* A question or a refusal may quote a long name that has no spaces. */
dialog, #notices { overflow-wrap: anywhere }

/* On a tablet the links need the whole bar. On a phone they move to the bottom. */
@media (width < 68rem) { .account-name { display: none } }
@media (48rem <= width < 58rem) { .brand-name { display: none } }

/* A map with a panel beside it, which goes under it on a phone. */
.workspace {
  display: grid;
  grid-template: "top side" auto "map side" minmax(0, 1fr) / minmax(0, 1fr) 26rem;
  height: calc(100dvh - var(--look-bars));
}
.map-pane { grid-area: map; position: relative; display: grid; grid-template-rows: minmax(0, 1fr) auto; background: var(--ground) }
.map-frame { position: relative; min-height: 0 }
.side-panel {
  grid-area: side;
  display: grid;
  align-content: start;
  gap: 1rem;
  padding: 1.25rem;
  overflow-y: auto;
  overflow-wrap: anywhere;
  border-inline-start: 1px solid var(--border);
}

@media (width < 56rem) {
  .workspace { grid-template: "top" auto "map" auto "side" auto / minmax(0, 1fr); height: auto }
  .map-frame { height: min(45dvh, 80vw) }
  .side-panel { padding: 1rem; overflow-y: visible; border-inline-start: 0 }
}

/* What the side panels share */
.side-panel :is(h1, h2) { font-size: 1.25rem }
.side-panel h3 { margin: 0.5rem 0 -0.5rem; font-size: 0.95rem }
.side-panel p { margin: 0 }
.finder input { width: 100% }
.back { display: inline-flex; align-items: center; gap: 0.3rem; justify-self: start; text-decoration: none }
.outlook { display: flex; align-items: center; gap: 0.85rem }
.note { padding-inline-start: 0.75rem; border-inline-start: 3px solid var(--border); white-space: pre-line; overflow-wrap: anywhere }
.actions { --gap: 0.5rem }
.actions:empty { display: none }
.worth { flex: none; font-size: 0.85rem }
