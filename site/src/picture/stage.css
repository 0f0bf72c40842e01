/* A zoomable frame shrinks to its picture, so the picture asks for all the room there is. */
.picture { width: 100vw; max-width: 100% }

.stage {
  --label-size: var(--zoom);
  display: block;
  width: 100%;
  background: linear-gradient(#0a1424, #14233d);
  user-select: none;
}

@media (max-width: 600px) {
  .stage { --label-size: calc(1.8 * var(--zoom)) }
}
