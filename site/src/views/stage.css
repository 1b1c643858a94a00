/* Sizes here are in cqw, so that the labels grow and shrink with the picture under them. */
.stage {
  position: relative;
  container-type: inline-size;
  border-radius: 12px;
  overflow: hidden;
  background: #33272a;
  color: #f6ecd9;
}

.stage :global(canvas) { display: block; width: 100%; height: 72cqw }

.plot {
  position: absolute;
  bottom: 0;
  width: 13cqw;
  height: auto;
  min-height: 0;
  margin: 0;
  padding: 0;
  translate: -50% 0;
  display: flex;
  flex-direction: column;
  align-items: center;
  border: 0;
  border-radius: 1.2cqw 1.2cqw 0 0;
  color: inherit;
  outline-offset: -2px;
  animation: appear 0.8s;
  transition: background-color 0.2s, box-shadow 0.2s;
}

button.plot { cursor: pointer }
button.plot:hover { background: rgb(255 240 200 / 0.09) }

.plot[aria-pressed="true"] {
  background: linear-gradient(rgb(255 240 200 / 0.04), rgb(255 225 160 / 0.16));
  box-shadow: inset 0 0 0 1.5px rgb(255 236 190 / 0.7);
}

.cover {
  order: -1;
  margin-top: 0.7cqw;
  padding: 0.15cqw 0.8cqw;
  border-radius: 2cqw;
  background: rgb(35 28 36 / 0.62);
  font-size: max(1.35cqw, 8px);
  white-space: nowrap;
}

.nameplate, .tank-label {
  display: flex;
  flex-direction: column;
  justify-content: center;
  align-items: center;
  gap: 0.2cqw;
  height: 5.8cqw;
  font-size: max(1.5cqw, 9px);
  line-height: 1.2;
  white-space: nowrap;
}

.nameplate { margin-top: auto }

b { font: 600 max(1.85cqw, 10px) / 1.1 var(--font-heading) }

.tank-label { position: absolute; left: 0; bottom: 0; width: 18.5cqw; margin: 0 }
.tank-label span { color: #9fdcf0 }

.standing { padding: 0 0.9cqw; border-radius: 2cqw; color: #cbbba9 }
.waiting .standing { background: #f2b950; color: #2c1e12; font-weight: 700 }

/* On a phone the labels can shrink no further, so the wall goes on below the picture to hold them. */
@container (max-width: 460px) {
  .stage :global(canvas) { margin-bottom: calc(40px - 5.8cqw) }
  .nameplate, .tank-label { height: 40px; justify-content: start; gap: 2px; padding-top: 2px }
  b { font-size: clamp(9px, 2.9cqw, 10px) }
  .standing { width: min-content; padding: 0 0.5cqw; border-radius: 5px; line-height: 1.1; text-align: center; white-space: normal }
}
