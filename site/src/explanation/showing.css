/*
 * The explanation shows in both places, unless a rule here hides one. The widths are those at which
 * style.css changes the layout. Up to 600 px is a phone. Up to 900 px, the panel is under the
 * drawing. From 901 px it's beside the drawing, which stays in view.
 */
.in-caption { scroll-margin-block: 10px }
.under-rows { font-size: 0.88rem; scroll-margin-block: 6px }

/*
 * "See why" needs no repeat where there's room for the caption. With the panel underneath, 600 px of
 * height holds the caption and the rows together. With it beside, 640 px holds the whole drawing,
 * which is about 610 px high there.
 */
@media (min-width: 601px) and (max-width: 900px) and (min-height: 600px), (min-width: 901px) and (min-height: 640px) {
  .repeats { display: none }
}

/* "Next round" stays at the foot of a wide window. It's 42 px high, and gets 8 px on each side. */
@media (min-width: 901px) {
  .repeats { scroll-margin-bottom: 58px }
}

/*
 * "Explore the hall" shows one or the other, so these two queries are each other's opposite. Its
 * drawing has no bar of zoom buttons, and fits in 600 px of height. A narrower window has a smaller
 * drawing, which fits in a height that's 4/7 of the window's width. In a window that's lower than
 * both, the caption may be cut off.
 */
@media (min-width: 901px) and (max-height: 599px) and (min-aspect-ratio: 7 / 4) {
  .replaceable { display: none }
}

@media not all and (min-width: 901px) and (max-height: 599px) and (min-aspect-ratio: 7 / 4) {
  .replaces { display: none }
}
