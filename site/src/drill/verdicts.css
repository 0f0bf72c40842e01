.reveal { animation: appear 0.5s }

@keyframes appear { from { opacity: 0 } }

.title .verdict { display: flex; align-items: center; gap: 4px; color: var(--wrong) }
.title .verdict.right { color: var(--right) }
