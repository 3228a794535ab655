.carried {
  position: fixed;
  z-index: 5;
  width: 120px;
  overflow: visible;
  transform: translate(-50%, -60%) rotate(-6deg);
  filter: drop-shadow(0 8px 5px #0009);
  pointer-events: none;
}
