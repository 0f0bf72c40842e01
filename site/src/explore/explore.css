.aside { opacity: 0.3 }

.explanation { display: none; font-size: 0.88rem; scroll-margin-block: 6px }

/* Here the picture stays in view, with no room under it, so the explanation goes under the table. */
@media (min-width: 901px) and (max-height: 599px) and (min-aspect-ratio: 7 / 4) {
  .has-moved { display: none }
  .explanation { display: block }
}
