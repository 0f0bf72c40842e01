@import "stet/look";

@palette { color: #e3b95f; gray: cool }

:root {
  --font-heading: "Iowan Old Style", "Palatino Linotype", Palatino, Georgia, serif;
  --radius: 10px;
  --night: #08101d;
  --panel: #101b2d;
  --raised: #18263c;
  --rule: #27374f;
  --ivory: #fff6e0;
}

body { background: var(--night) }

.app { max-width: 1600px; min-height: 100dvh; margin: auto; padding: 0 20px 20px; background: none }

.masthead { display: flex; flex-wrap: wrap; align-items: center; justify-content: space-between; gap: 4px 24px; padding: 12px 0 }
.masthead h1 { color: var(--ivory); font-size: 1.55rem; font-weight: 500 }

.workbench { display: grid; grid-template-columns: minmax(0, 1fr) 390px; align-items: start; gap: 20px }
.drawing { overflow: hidden; border: 1px solid var(--rule); border-radius: 14px; background: var(--panel) }

@media (max-width: 900px) {
  .app { padding: 0 10px 20px }
  .workbench { grid-template-columns: minmax(0, 1fr); gap: 12px }
}
