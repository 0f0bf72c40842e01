.link { color: var(--ivory); text-align: start; text-decoration: underline dotted #fff6e066 }
.link[aria-pressed="true"] { color: var(--primary); font-weight: 700 }
