.best { display: grid; grid-template-columns: minmax(0, 1fr); gap: 8px; padding-top: 12px; border-top: 1px solid var(--rule); outline: none; scroll-margin-bottom: 10px }
.best h3 { margin: 0; color: var(--ivory); font: 500 1.15rem/1.2 var(--font-heading) }
.best ul, .best li { margin: 0; color: var(--ivory) }
.comparison :global(:is(th, td)) { padding-inline: 4px }
