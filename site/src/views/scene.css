.scene {
  position: relative;
  display: flex;
  justify-content: center;
  align-items: end;
  padding-top: 6px;
  overflow-x: clip;
  pointer-events: none;
  background: linear-gradient(var(--mid-sky), var(--horizon) 62%);
}

/* The picture takes the height that the cloth and the mats leave. */
.roof { width: min(78vw, max(700px, (100vh - 570px) * 3.84)); height: auto; overflow: visible }

figure { position: relative; width: min(19vw, max(150px, (100vh - 570px) * 0.8)); margin: 0 0 6px 8px }

.warmth {
  position: relative;
  left: 50%;
  width: max-content;
  margin-top: 5px;
  padding: 1px 12px;
  translate: -50%;
  border-radius: 1em;
  background: #0d1238dd;
  color: var(--butter);
  font: 1rem/1.5 var(--font-heading);
}

/* On a phone the picture is cropped to the players and the teacher, with the bowl between them. */
@media (width < 700px) {
  .scene { padding-top: 11vw }
  .roof { flex: none; width: 126vw; max-width: none; margin-left: -20vw }
  figure { position: absolute; top: 1.5vw; right: 22vw; width: 25vw; margin: 0 }
  .warmth { position: absolute; top: 0; right: 108%; left: auto; translate: none; font-size: 0.9rem }
}

/* It stays in sight while the mats scroll, so that a trial can be watched from any of them. */
@media (width < 1020px) and (height > 600px) {
  .scene { position: sticky; top: 0; z-index: 2; pointer-events: auto }
  .scene > * { pointer-events: none }
}
