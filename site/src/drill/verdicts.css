.reveal { animation: appear 0.5s; transition: opacity 0.3s }
.reveal.aside { opacity: 0.3 }

.title .verdict { display: flex; align-items: center; gap: 4px; color: var(--wrong) }
.title .verdict.right { color: var(--right) }
