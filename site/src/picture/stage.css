.stage {
  --label-size: 1;
  display: block;
  width: 100%;
  background: linear-gradient(#0a1424, #14233d);
  user-select: none;
}

@media (max-width: 600px) {
  .stage { --label-size: 1.8 }
}
