@import "stet/look";

@palette { color: #e3b95f; gray: cool }

:root {
  --font-heading: "Iowan Old Style", "Palatino Linotype", Palatino, Georgia, serif;
  --radius: 10px;
  --bar-height: calc(2rem + 16px);
  --night: #08101d;
  --panel: #101b2d;
  --raised: #18263c;
  --rule: #27374f;
  --ivory: #fff6e0;
  --echo: #ff6b5a;
  --lining: #cdb0ff;
  --right: #8fe0b0;
  --wrong: #ff9c8a;
}

body { background: var(--night) }

/* The page is no wider than lets the whole drawing fit in the window's height. */
.app { max-width: max(1100px, (100dvh - 160px) * 1.4 + 450px); min-height: 100dvh; margin: auto; padding: 0 20px 20px; background: none }

.masthead { display: flex; flex-wrap: wrap; align-items: center; justify-content: space-between; gap: 4px 24px; padding: 12px 0 }
.masthead hgroup { display: flex; flex-flow: row wrap; align-items: baseline; gap: 0 16px }
.masthead p { margin: 0; color: var(--muted-foreground) }
[role="tabpanel"] { margin: 0; padding: 0 }
.masthead h1 { color: var(--ivory); font-size: 1.55rem; font-weight: 500 }

.workbench { display: grid; grid-template-columns: minmax(0, 1fr) 390px; align-items: start; gap: 20px }
.drawing, .panel { border: 1px solid var(--rule); border-radius: 14px; background: var(--panel) }
.drawing { position: relative; overflow: hidden; margin: 0 }
/* In their own corner, the zoom buttons would cover the floor and whoever sits at the back. */
.drawing div:has(> button[aria-label="Zoom in"]) { inset: 8px 8px auto auto }
/* A mirrored speaker can be anywhere in the picture, so the buttons then get a bar above it. */
.drawing .has-bar { padding-top: var(--bar-height) }

/* setup/steady.stet sets --least-caption, so that a move can't make the caption shorter. */
.drawing figcaption { min-height: max(4.4em, var(--least-caption, 0px)); padding: 10px 16px; color: #c3cddd; font-size: 0.92rem; line-height: 1.45 }

/* In their own corner, toasts would cover the rows that they're about. */
.toasts { --toasts-inset: 10px auto auto 10px }

.side { display: grid; gap: 12px }
.panel { display: flex; flex-direction: column; gap: 12px; padding: 16px 18px 18px }
.panel { --background: var(--panel); --muted: var(--raised); --accent: var(--raised); --border: var(--rule) }
.panel :is(tr, th) { --row-background: var(--panel); background: var(--panel) }
.panel h2 { margin: 0; outline: none; color: var(--ivory); font: 500 1.45rem/1.2 var(--font-heading) }
.panel p { margin: 0; color: #c3cddd; line-height: 1.45 }
.panel button { font-weight: 600 }
.workbench button.small { border: 1px solid #3a4c68; background: #1f304a }
.panel .primary { min-height: 42px; font-size: 1rem }
.panel .hint { color: var(--muted-foreground); font-size: 0.88rem }

.slider { gap: 2px; color: var(--muted-foreground); font-size: 0.85rem; font-weight: 400 }
.slider b { color: var(--ivory) }

/* Each surface has one colour, in the picture and beside it. */
.tone-a { --tone: #ffb84d }
.tone-b { --tone: #ff85a8 }
.tone-c { --tone: #5cd3ff }
.tone-d { --tone: #93e58f }
.tone-mirror { --tone: #f3d58f }
.tone-early { --tone: #5cd3ff }
.tone-echo { --tone: var(--echo) }

@keyframes appear { from { opacity: 0 } }

.cards { display: grid; gap: 6px; margin: 0; padding: 0; list-style: none }

.surface-card {
  display: grid;
  grid-template-columns: auto minmax(0, 1fr) auto;
  align-items: center;
  gap: 3px 10px;
  margin: 0;
  padding: 8px 10px;
  border-radius: 10px;
  background: var(--raised);
}

.title { font-weight: 600; line-height: 1.25 }
.title small { display: block; color: var(--muted-foreground); font-weight: 400 }

.echo-badge { padding: 1px 8px; border-radius: 99px; background: var(--echo); color: var(--night); font-size: 0.75rem; font-weight: 700 }

.letter {
  display: grid;
  flex: none;
  place-items: center;
  width: 26px;
  height: 26px;
  border-radius: 50%;
  background: var(--tone);
  color: var(--night);
  font-weight: 700;
}

/* However long the panel gets, the picture and the way forward stay in view. */
@media (min-width: 901px) {
  .drawing { position: sticky; top: 10px }
  .panel .primary:enabled { position: sticky; bottom: 8px }
}

@media (max-width: 900px) {
  .app { padding: 0 10px 20px }
  .workbench { grid-template-columns: minmax(0, 1fr); align-content: start; gap: 12px }
}

/* On a phone, the picture stays at the top while the panel scrolls under it. */
@media (max-width: 600px) and (min-height: 600px) {
  html { scroll-padding-top: 76vw }
  html:has(.has-bar, .has-counts) { scroll-padding-top: calc(76vw + var(--bar-height)) }
  .workbench { display: flex; flex-direction: column; align-items: stretch; gap: 8px }
  .drawing { display: contents }
  .drawing > :first-child { position: sticky; top: 0; z-index: 2; margin: 0 -10px; background: var(--night) }
  .drawing figcaption { min-height: var(--least-caption, 0px); padding: 0 4px 4px; font-size: 0.88rem }
}
