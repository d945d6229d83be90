@import "stet/look";

@palette { color: #ffb347; gray: cool }

:root {
  --radius: 8px;
  --font-size: 15px;
  --font-title: "Iowan Old Style", Palatino, Georgia, serif;
  background: #0f1b2b;
}

/* The page is always dark, so that the land and the trails are the brightest things on it. */
.page {
  --background: #0f1b2b;
  --card: #16263a;
  --popover: #1b2e46;
  --secondary: #2a3f59;
  --accent: #34506f;
  --muted: #22364e;
  --border: #2a3f59;
  --muted-foreground: #a3b6cc;
  background: var(--background);
  display: grid;
  grid-template: auto minmax(0, 1fr) / minmax(0, 1fr);
  gap: 12px;
  height: 100dvh;
  min-height: 600px;
  padding: 12px 16px 16px;
}

.page > header {
  display: flex;
  flex-wrap: wrap;
  align-items: center;
  gap: 8px;
}

h1 {
  display: flex;
  align-items: center;
  gap: 10px;
  margin: 0 auto 0 0;
  font: italic 600 1.5rem/1.2 var(--font-title);
}

h1 svg { color: var(--primary) }

main {
  display: grid;
  grid-template: "stage panel" minmax(0, 1fr) "chart panel" auto / minmax(0, 1fr) 320px;
  gap: 12px;
}

.stage {
  grid-area: stage;
  display: grid;
  grid-template-rows: auto minmax(0, 1fr);
  overflow: hidden;
  border-radius: 14px;
  background: var(--card);
}

aside {
  grid-area: panel;
  display: flex;
  flex-direction: column;
  gap: 12px;
  overflow-y: auto;
}

aside > section {
  padding: 14px 16px;
  border-radius: 14px;
  background: var(--card);
}

aside .stack { --gap: 8px }

aside .row .primary { flex: 1 }

h2 { margin: 0; font-size: 1rem }

.heading { display: flex; align-items: center; justify-content: space-between; gap: 8px }

.heading output { font-size: 1.1rem; font-weight: 650; font-variant-numeric: tabular-nums }

.hint { margin: 0; color: var(--muted-foreground); font-size: 0.87rem; line-height: 1.4 }

aside .report { --gap: 12px }

.report h2 { font: italic 600 1.45rem/1.2 var(--font-title) }

.report p { margin: 0 }

@media (max-height: 800px) {
  aside { gap: 8px }

  aside > section { padding-block: 9px }

  aside .stack { --gap: 5px }
}

@media (max-width: 1240px) {
  header > button > span { position: absolute; clip-path: inset(50%); width: 1px; overflow: hidden }
}

/* In one column, the instruments go above the map and the log just under it. */
@media (max-width: 960px) {
  .page { height: auto; padding: 10px }

  main { display: flex; flex-direction: column; gap: 10px }

  .stage { height: clamp(420px, 66vw, 80dvh) }

  aside { display: contents }

  aside > section:first-child { order: -1; padding-block: 8px }
}

@media (max-width: 640px) {
  .stage { height: 540px }

  .page > header { gap: 6px 0 }

  h1 { font-size: 1.2rem }
}

/* On an upright phone, the map stands on end, and shares one screen with the log. The tools join
   them there if that leaves the map enough room. */
@media (max-width: 640px) and (orientation: portrait) {
  main {
    --log-height: 14.75rem;
    --toolbar-height: 114px;
    --above-log: calc(100dvh - var(--log-height) - 14px);
    --map-height: max(var(--above-log) - var(--toolbar-height), min(426px, var(--above-log)));
  }

  .stage { height: auto; grid-template-rows: auto var(--map-height) }
}
