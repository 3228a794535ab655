.scene {
  position: relative;
  display: flex;
  justify-content: center;
  align-items: end;
  padding-top: 6px;
  overflow: clip;
  background: linear-gradient(var(--mid-sky), var(--horizon) 62%);
}

/* The picture takes the height that the cloth and the mats leave. */
.roof { width: min(78vw, max(700px, (100vh - 570px) * 3.84)); height: auto; overflow: visible }
