.counsel {
  display: flex;
  flex-wrap: wrap;
  align-items: center;
  justify-content: center;
  gap: 8px 24px;
  min-height: 54px;
  outline: none;
}

.counsel :global(.steps) { align-self: start; margin-top: 9px }
.answers { display: flex; flex-wrap: wrap; justify-content: center; gap: 8px }

@media (width < 700px) {
  .counsel :global(.steps) { margin-top: 0 }
}

/* Without their icons, two of the buttons still share a row. */
@media (width < 360px) {
  .answers :global(svg) { display: none }
}
