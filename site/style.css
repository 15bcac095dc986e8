@import "stet/look";

/* The color of a desk lamp. */
@palette { color: #f5c26b; gray: cool }

:root {
  --font-heading: "Iowan Old Style", "Palatino Linotype", Palatino, Georgia, serif;
  --radius: 8px;
  --gutter: 1.25rem;

  --night: #0d1122;
  --panel: #161b31;
  --line: #292f4d;
  --lamp: #f5c26b;
  --strain: #c3c9e8;

  /* A call gets warmer as it gets harder, and recovery is green. */
  --gentle: #7fb6e6;
  --heavy: #e3cf7a;
  --hard: #f5a05a;
  --severe: #f9777f;
  --urgent: #f673f0;
  --talk: #6fdcb0;
  --owed: #b9a5fa;
  --resting: #8fb3ab;
  --ready: #d5daf2;
  --away: #8f96b8;
}

/* Whatever has one of these classes takes its color from --tone. */
.gentle { --tone: var(--gentle) }
.heavy { --tone: var(--heavy) }
.hard { --tone: var(--hard) }
.severe { --tone: var(--severe) }
.talk { --tone: var(--talk) }
.owed { --tone: var(--owed) }
.resting { --tone: var(--resting) }
.ready { --tone: var(--ready) }
.away, .gone { --tone: var(--away) }
.urgent { --tone: var(--urgent) }

html, body, .app { background: var(--night) }

/* The look's grays, leaning toward the night's blue. */
:root { --background: light-dark(#fff, #161b31) }
.app {
  --background: var(--panel);
  --card: var(--panel);
  --popover: #1d2340;
  --muted: #1d2340;
  --secondary: #262c4b;
  --accent: #323a60;
  --muted-foreground: #a6acc9;
  --border: var(--line);
}

.bar, .app > main { max-width: 92rem; margin-inline: auto; padding-inline: var(--gutter) }

.bar { position: sticky; top: 0; z-index: 5; display: flex; justify-content: space-between; gap: 1.5rem; background: var(--night) }
.masthead, .dashboard { display: flex; align-items: center; gap: 0.25rem; padding-block: 0.65rem }
.masthead h1 { margin: 0 1rem 0 0; font-size: clamp(1.1rem, 1.45vw, 1.35rem); font-weight: 500; line-height: 1.1; color: var(--lamp) }
.dashboard { justify-content: space-between; gap: 0.4rem 2rem }

/* With no room for one row, the title scrolls away, and only the aims and the clock stay. */
@media (width < 78rem) {
  .bar { display: contents }
  .masthead, .dashboard { padding-inline: var(--gutter) }
  .masthead { padding-bottom: 0 }
  .masthead h1 { flex: 1 }
  .dashboard { position: sticky; top: 0; z-index: 5; flex-wrap: wrap; background: var(--night) }
}
@media (width < 44rem) {
  :root { --gutter: 0.6rem }
  .masthead h1 { margin-right: 0.25rem; font-size: 1.05rem }
}

.app > main { display: grid; grid-template-columns: minmax(0, 1fr); gap: 1rem; padding-bottom: 2rem }

.stage { position: relative; scroll-margin-top: 10rem; overflow: hidden; border: 1px solid var(--line); border-radius: 14px }

.panel {
  display: flex;
  flex-direction: column;
  gap: 0.7rem;
  min-width: 0;
  padding: 0.9rem 1.1rem 1rem;
  border: 1px solid var(--line);
  border-radius: 14px;
  background: var(--panel);
}
.panel > header { display: flex; flex-wrap: wrap; align-items: baseline; gap: 0.1rem 0.8rem }
.panel h2 { margin: 0; font-size: 1.2rem; font-weight: 500 }
.panel > header p { margin: 0; font-size: 0.85rem; color: var(--muted-foreground) }

/* A figure that's over its aim. */
.missed { color: var(--severe) }

.segmented button[aria-pressed="true"] { color: var(--lamp) }

/* A wide panel with a narrow one beside it. */
.pair { display: grid; grid-template-columns: minmax(0, 1fr) 23rem; gap: 1rem }
.settings { display: grid; grid-template: 1fr auto / minmax(0, 1fr); gap: 1rem }

@media (width < 60rem) {
  .pair { grid-template-columns: minmax(0, 1fr) }
}

.planning { display: grid; grid-template-columns: repeat(auto-fit, minmax(min(38rem, 100%), 1fr)); gap: 1rem }

/* This spares the browser from going over a hundred marks at each frame of the night. */
.planning > .panel { contain: content }

/* Opening a night changes the height of the panels above, which mustn't move the marks from under the pointer. */
.at-planning > :not(.planning) { overflow-anchor: none }
