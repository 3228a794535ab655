main {
  --zenith: color-mix(in oklab, #0b0f33, #35509e var(--dawn));
  --mid-sky: color-mix(in oklab, #1b2468, #a584ad var(--dawn));
  --horizon: color-mix(in oklab, #5b4690, #ffb445 var(--dawn));
  min-height: 100dvh;
  background: var(--floor);
  color: var(--wax);
  transition: --dawn 2s;
}

.sky {
  position: relative;
  isolation: isolate;
  padding: 0 16px;
  background: linear-gradient(var(--zenith), var(--mid-sky));
}

.sky::before {
  content: "";
  position: absolute;
  inset: 0;
  z-index: -1;
  background: url(/stars.svg);
  opacity: calc(100% - var(--dawn));
}

.workplace { display: grid; gap: 10px; max-width: 1320px; margin: 0 auto; padding: 10px 16px 14px }

.alert { width: fit-content; margin: 0 auto 8px }
