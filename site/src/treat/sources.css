.sources :global(:is(th, td)) { min-width: 0; padding-inline: 4px }
.sources :global(:is(th, td):last-child) { padding-inline: 10px 0; text-align: end }

.toggle { width: 3.6em; padding-inline: 0 }
button.toggle.strip { border-color: var(--lining); background: var(--lining); color: var(--night) }

@media (max-width: 359px) {
  .sources :global(:is(th, td)) { padding-inline: 2px }
}
