/* The marks come first here, so the paths are fainter than in the open hall. */
.path { opacity: 0.55 }

.own-place { display: block }

/* At her true size she's no taller than a mark, so she grows from the floor until her head is above them. */
.among-marks :global(.listener .figure) { transform-origin: 0 11px; scale: 1.2 1.3; stroke: var(--night); stroke-width: 1.6; stroke-linejoin: round; paint-order: stroke }
.among-marks :global(.listener .name) { translate: 0 -1.5px }

@media (max-width: 600px) {
  .among-marks :global(.listener .figure) { scale: 1.35 1.55 }
  .among-marks :global(.listener .name) { translate: 0 -4.5px }
}
