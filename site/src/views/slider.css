.slider { --thumb: 12px; position: relative; height: 1.5rem }

/* The thumb's center stops half its width from each end, so the drawing does too. */
.groove {
  position: absolute;
  inset: 0.4rem calc(var(--thumb) / 2);
  overflow: hidden;
  border-radius: 4px;
  background: var(--secondary);
}

.groove span { position: absolute; inset: 0 auto 0 0 }
.ghost { background: color-mix(in srgb, var(--tone) 25%, transparent) }
.spare { background: var(--tone) }
.floor { background: var(--hatch) }
.locked .groove { opacity: 0.5 }

input {
  position: relative;
  display: block;
  width: 100%;
  height: 100%;
  min-height: 0;
  margin: 0;
  padding: 0;
  border: 0;
  background: none;
  box-shadow: none;
  appearance: none;
  cursor: ew-resize;
  touch-action: pan-y;
}

input:disabled { cursor: not-allowed; opacity: 0 }
input::-webkit-slider-runnable-track { height: 100%; background: none; box-shadow: none }
input::-moz-range-track { background: none }
input::-moz-range-progress { background: none }

input::-webkit-slider-thumb {
  box-sizing: border-box;
  width: var(--thumb);
  height: 1.5rem;
  margin: 0;
  border: 2px solid var(--tone);
  border-radius: 5px;
  background: var(--card);
  box-shadow: 0 1px 3px #0004;
  appearance: none;
}

input::-moz-range-thumb {
  box-sizing: border-box;
  width: var(--thumb);
  height: 1.5rem;
  border: 2px solid var(--tone);
  border-radius: 5px;
  background: var(--card);
}

@media (pointer: coarse) {
  .slider { --thumb: 20px }
}
