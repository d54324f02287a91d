@import "stet/look";

@palette { color: #1f6b4f; gray: warm }

:root {
  --radius: 8px;
  --font-heading: "Iowan Old Style", "Palatino Linotype", Palatino, Georgia, serif;
  --paper: light-dark(#f6f1e7, #171512);
  --sheet: light-dark(#fffdf9, #221f1b);
  --background: var(--sheet);
  --rule: light-dark(#e6dfd1, #3a352e);
  --road: light-dark(#a8987c, #7d705b);
  --made: light-dark(#1f6b4f, #62c49c);
  --on-track: light-dark(#c3ddcf, #31503f);
  --rain: light-dark(#2b6fae, #74b2ea);
  --alarm: light-dark(#c4391f, #ff8a6e);
  --heading-width: 15.5rem;
}

/* Each cause of delay has one color, wherever it's drawn. `--fill` is for areas, and `--ink` is for
   marks and words. */
[data-cause="spacing"] { --fill: light-dark(#e5cf9b, #7d6c43); --ink: light-dark(#7f6420, #dcc384) }
[data-cause="absence"] { --fill: light-dark(#a39d92, #a09a90); --ink: light-dark(#665f54, #c4beb3) }
[data-cause="too_soon"] { --fill: light-dark(#ee8468, #d4644a); --ink: var(--alarm) }
[data-cause="closure"] { --fill: light-dark(#68a6dc, #4586c0); --ink: var(--rain) }
[data-cause="clash"] { --fill: light-dark(#b58fd6, #9468bd); --ink: light-dark(#7b45ab, #c9a2ef) }

html, body { background: var(--paper) }

.page { max-width: 96rem; margin-inline: auto; padding-inline: 1.5rem }
main { padding-bottom: 2rem; display: grid; grid-template-columns: minmax(0, 1fr); gap: 1rem }

.top { display: flex; flex-wrap: wrap; align-items: center; gap: 0.5rem; padding-block: 0.75rem }
.top h1 { display: flex; align-items: center; gap: 0.6rem; margin: 0 auto 0 0; font-size: 1.35rem }
.top h1 svg { color: var(--made) }

.top .row { --gap: 0.1rem }
.program { display: flex; align-items: center; gap: 0.5rem; min-width: 0 }
.program .course { flex: 0 1 auto; overflow-wrap: anywhere }
.setting { height: auto; padding-block: 0.3rem; background: var(--sheet); font-weight: 400; text-align: start; white-space: normal }

.sheet { background: var(--sheet); border: 1px solid var(--rule); border-radius: 12px; overflow: clip }

/* However much there is to say of several vaccines, most of the window is left for the calendar. */
@media (min-width: 1100px) and (min-height: 700px) {
  .sheet:has(.by-vaccine) { --details-height: 38vh; --room-for-details: calc(var(--details-height) + 1rem) }
}

.results { padding: 0.25rem 1rem 1rem }
.results [role="tabpanel"] { padding-top: 1rem }

/* These are shared by the forms. */
.pair { display: grid; grid-template-columns: repeat(auto-fit, minmax(11rem, 1fr)); align-items: start; gap: 1rem }
form footer .remove { margin-inline-end: auto }

@media (max-width: 700px) {
  :root { --heading-width: 7rem }
  .page { padding-inline: 0.6rem }
  .top h1 { flex-basis: 100%; font-size: 1.15rem }
  .program { flex-basis: 100% }
  .program .setting { font-size: 0.82rem }
  .program .course { flex: 1; justify-content: start }
  .top .year { margin-right: auto }
  .results { padding-inline: 0.6rem }
  .results [role="tablist"] { flex-wrap: wrap; row-gap: 0 }
}

/* On paper, there's only the course and whichever tab is open, which is usually the packing list. */
@media print {
  html, body { background: none }
  .summary, .example, .top .row, .top .vaccines, .sheet:not(.results), .results [role="tablist"] { display: none !important }
  .sheet { border: 0; overflow: visible; background: none }
  main { display: block }

  /* The shown vaccine's course would be taken to be the whole list's. */
  .program.several { display: none }
}
