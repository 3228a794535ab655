.mark {
  position: relative;
  display: grid;
  place-items: center;
  width: 40px;
  height: 24px;
  min-height: 0;
  margin: -13px auto 0;
  border: 1px dashed #b9bfe377;
  border-radius: 12px;
  background: #272b63;
  color: var(--mist);
  font-size: 0.85rem;
  font-weight: 600;
  line-height: 1;
  touch-action: manipulation;
}

button.mark { cursor: pointer }
button.mark:hover { border-color: var(--wax) }
.mark.chalked { border-color: #0000; background: #454b94; color: #fff }
.mark.measured { border: 0; background: var(--butter); color: var(--night) }
.totals { display: block; color: var(--mist); font-size: 0.8rem }
