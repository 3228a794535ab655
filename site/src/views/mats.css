.mats { display: flex; flex-wrap: wrap; justify-content: center; gap: 14px }

/* A mat is a length of felt with a woven stripe at each end. */
.mat {
  --stripe: repeating-linear-gradient(var(--saffron) 0 5px, var(--maroon) 5px 12px, var(--wax) 12px 14px, var(--maroon) 14px 21px);
  flex: 1 1 320px;
  max-width: 420px;
  padding: 8px 20px 10px;
  border-radius: 6px;
  background: var(--stripe) left / 7px 100% no-repeat, var(--stripe) right / 7px 100% no-repeat, #272b63;
  box-shadow: 0 4px 14px #0006;
  transition: box-shadow 0.6s;
}

.mat.agreed { box-shadow: 0 0 0 2px var(--butter), 0 0 26px #f4a81d55 }

footer { display: flex; align-items: center; gap: 6px; margin-top: 6px; min-height: 40px }
footer > div { margin-right: auto }
footer button { flex: none }
footer button:not(.primary) { border: 1px solid #b9bfe377 }
.heard { margin: 0; font: 1.1rem/1.15 var(--font-heading) }
.agreed .heard { color: var(--butter) }

.horn { display: grid; grid-template-columns: repeat(3, 1fr) }

.piece { display: block; width: 100%; padding: 0; border-radius: 10px; cursor: pointer }
.piece:disabled { opacity: 1; cursor: default }
.piece:enabled:hover { background: #ffffff12 }
.piece.pointed { background: #8fe0a326; box-shadow: inset 0 0 0 1.5px #8fe0a3 }
.piece.fits { background: #f4a81d1f; box-shadow: inset 0 0 0 1px #f4a81d88 }
.piece[aria-pressed="true"] { background: #f4a81d44; box-shadow: inset 0 0 0 2px var(--saffron) }

.piece svg {
  display: block;
  width: 100%;
  height: auto;
  overflow: visible;
  animation: set-down 0.3s ease-out;
  transition: transform 0.15s;
}

.piece[aria-pressed="true"] svg { transform: translateY(-5px) rotate(-4deg); filter: drop-shadow(0 6px 3px #0008) }

@keyframes set-down {
  from { transform: translateY(-14px) rotate(-4deg); opacity: 0.3 }
}

@media (height < 760px) {
  .mat { max-width: 360px }
}
