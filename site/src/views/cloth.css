.cloth { display: flex; justify-content: center; margin: 0; padding: 0; list-style: none }
li { flex: 0 1 112px; min-width: 0; height: 172px; margin: 0 }

/* The quarter circles in the corners join up with the next panel's, into one printed border. */
.panel {
  --corner: var(--saffron) 0 3px, #0000 3.5px 6px, #5a6cc4 6.5px 8px, #0000 8.5px 11px, #5a6cc4 11.5px 12.5px, #0000 13px;
  --selvedge: repeating-linear-gradient(90deg, var(--saffron) 0 4px, #0000 4px 8px);
  position: relative;
  display: flex;
  flex-direction: column;
  align-items: center;
  justify-content: center;
  gap: 1px;
  width: 100%;
  height: 100%;
  padding: 7px 3px;
  border-radius: 0;
  background:
    radial-gradient(circle at 0 0, var(--corner)),
    radial-gradient(circle at 100% 0, var(--corner)),
    radial-gradient(circle at 0 100%, var(--corner)),
    radial-gradient(circle at 100% 100%, var(--corner)),
    var(--selvedge) top / 100% 2px no-repeat,
    var(--selvedge) bottom / 100% 2px no-repeat,
    repeating-linear-gradient(#ffffff08 0 1px, #0000 1px 3px),
    repeating-linear-gradient(90deg, #00000014 0 1px, #0000 1px 3px),
    #222f80;
  color: var(--wax);
  cursor: pointer;
  animation: soak 0.9s ease-out;
}

li:nth-child(even) .panel { background-color: #1c276e }
.panel:disabled { opacity: 1; cursor: default }
.panel:enabled:hover { filter: brightness(1.18) }
/* The panels touch, so a ring outside one would be hidden by the next. */
.panel:focus-visible { outline-offset: -4px }

.stamp { width: min(100%, 96px); animation: stamp 0.55s cubic-bezier(0.3, 0, 0.3, 1.3) }
.count { font: 600 0.95rem/1.2 var(--font-heading); color: var(--butter) }

.charms { display: grid; grid-template-columns: repeat(3, 1fr); width: min(100%, 84px); font-size: 17px }
.charms > span { display: flex; align-items: center; justify-content: center; height: 19px; border-radius: 5px }
.charms small { color: var(--wax); font-size: 11px; line-height: 1 }
.held { background: var(--night); box-shadow: 0 0 0 1.5px var(--saffron) }

.numeral {
  position: absolute;
  top: 6px;
  left: 3px;
  width: 22px;
  border-radius: 5px;
  background: var(--night);
  font: 700 13px/20px var(--font-sans);
  text-align: center;
}

/* A medallion that he's speaking of gets a frame, and its number a pointed tag. */
.framed { box-shadow: inset 0 0 0 4px var(--wax) }
.framed:focus-visible { outline-offset: -8px }
.framed .numeral {
  top: 0;
  left: 0;
  width: 27px;
  padding: 4px 0 11px;
  border-radius: 0;
  background: var(--wax);
  color: var(--night);
  font-size: 16px;
  clip-path: polygon(0 0, 100% 0, 100% 70%, 50% 100%, 0 70%);
}

.tick {
  position: absolute;
  top: 6px;
  right: 3px;
  width: 20px;
  border-radius: 50%;
  background: #8fe0a3;
  color: var(--night);
  font: 700 13px/20px var(--font-sans);
  text-align: center;
}

.tick.wrong { background: #ff9482 }

.blank { display: grid; justify-items: center; align-content: start; padding-top: 26px }
.blank::before {
  content: "";
  width: min(70%, 62px);
  aspect-ratio: 1;
  border: 2px dotted #fbf0d944;
  border-radius: 50%;
  background: radial-gradient(circle, #fbf0d9aa 1.5px, #0000 2.5px);
}

/* A win prints the rest of the cloth, so the tea that was spared shows as saffron. */
.finished .blank {
  --petals: #0000 0 18px, var(--indigo) 18.5px 20px, #0000 20.5px;
  background:
    radial-gradient(circle, var(--indigo) 2.5px, #0000 3px) 0 2px / 25% 28px,
    radial-gradient(circle at 50% -50%, var(--petals)) 0 2px / 25% 28px,
    radial-gradient(circle at 50% 150%, var(--petals)) 0 2px / 25% 28px,
    radial-gradient(circle at -50% 50%, var(--petals)) 0 2px / 25% 28px,
    radial-gradient(circle at 150% 50%, var(--petals)) 0 2px / 25% 28px,
    var(--saffron);
  animation: soak 1.6s ease-out;
}

.finished .blank::before { display: none }

.errand {
  position: absolute;
  inset: auto 16px 20px;
  margin: 0;
  color: var(--mist);
  font: italic 1.3rem/1.25 var(--font-heading);
  text-align: center;
  text-wrap: balance;
}

@keyframes soak {
  from { clip-path: circle(0% at 50% 35%) }
  to { clip-path: circle(100% at 50% 35%) }
}

@keyframes stamp {
  from { transform: scale(1.9) rotate(-25deg); opacity: 0 }
}

/* In a narrow window the cloth has several rows, and the blanks shrink to stars. */
@media (width < 1180px) {
  /* It's a whole number of panels wide, so it's centered though each row begins at the left. */
  .cloth {
    --panel-width: min(90px, round(down, 25vw - 8px, 1px));
    flex-wrap: wrap;
    justify-content: start;
    align-items: center;
    align-content: center;
    width: fit-content;
    max-width: round(down, 100%, var(--panel-width));
    min-height: 160px;
    margin: 0 auto;
  }

  li { flex: none; width: var(--panel-width); height: 160px }
  .blank { width: 24px; height: 28px; padding: 4px 0 0 }
}

@media (width < 700px) {
  .cloth { min-height: 0 }
  .errand { position: static; padding: 6px 0; font-size: 1.1rem }
}

@media (height < 760px) {
  li { max-height: 146px }
  .stamp { max-width: 72px }
}
