@import "stet/look";

@palette { color: #f6ae1b }

:root {
  --indigo: #1f2a70;
  --marigold: #f6ae1b;
  --red: #cf3420;
  --wax: #fbf1d9;
  --ink: #12143a;
  --calico: #f1e3c3;
  --font-heading: "Iowan Old Style", "Palatino Linotype", Georgia, "Liberation Serif", serif;
}

body {
  margin: 0;
  background: var(--ink);
}

.page {
  display: grid;
  grid-template: "masthead stage" auto "panel stage" minmax(0, 1fr) / 300px minmax(0, 1fr);
  height: 100dvh;
}

.masthead {
  grid-area: masthead;
  padding: 16px 22px 6px;
  background: none;
  color: var(--wax);
}

.masthead h1 {
  margin: 0;
  font-size: 2.3rem;
  line-height: 1;
}

.masthead em {
  color: var(--marigold);
  white-space: nowrap;
}

.masthead p {
  margin: 10px 0 0;
  line-height: 1.35;
  opacity: 0.8;
}

.panel {
  grid-area: panel;
  display: flex;
  flex-direction: column;
  gap: 8px;
  padding: 6px 22px 14px;
  overflow-y: auto;
  background: none;
  color: var(--wax);
}

.portrait {
  position: relative;
  flex: 1 0 150px;
  max-height: 460px;
  border-radius: 128px 128px 10px 10px;
  background: repeating-conic-gradient(at 50% 100%, var(--indigo) 0 5deg, #28358a 5deg 10deg);
}

.choices h2 {
  margin: 0 0 5px;
  color: var(--marigold);
  font: italic 700 1rem/1.1 var(--font-heading);
  letter-spacing: 0;
}

.choices > div {
  display: flex;
  gap: 5px;
}

.choices button {
  flex: auto;
  min-width: 0;
  font-size: 0.85rem;
  padding-inline: 0;
}

.panel button,
.hint button {
  border: 1px solid #4a56a8;
  background: var(--indigo);
  color: var(--wax);
}

.panel button:hover,
.hint button:hover {
  border-color: var(--marigold);
}

.panel button[aria-pressed="true"] {
  border-color: var(--marigold);
  background: var(--marigold);
  color: var(--ink);
}

.panel button.swatch {
  background: repeating-radial-gradient(circle at 0 100%, var(--color) 0 7px, var(--echo) 7.5px 9.5px, var(--color) 10px);
}

.swatch[aria-pressed="true"] {
  box-shadow: 0 0 0 2px var(--wax), inset 0 0 0 2px var(--ink);
}

.choices > .shelf,
.times > div {
  display: grid;
  grid-template-columns: repeat(6, 1fr);
}

/* The heading is beside the counts, which leaves room for her portrait. */
.times {
  display: grid;
  grid-template-columns: auto 1fr;
  gap: 10px;
  align-items: center;
}

.times h2 {
  margin: 0;
}

.times > div {
  gap: 3px;
}

.times button {
  height: 24px;
  min-height: 0;
  padding: 0;
}

.cloths header {
  display: flex;
  justify-content: space-between;
  align-items: center;
  margin-bottom: 6px;
}

.cloths h2 {
  margin: 0;
}

.cloths header button {
  flex: none;
  gap: 4px;
  height: 24px;
  min-height: 0;
  padding: 0 12px 0 9px;
}

.shelf button {
  position: relative;
  height: auto;
  padding: 2px;
}

.shelf canvas {
  width: 100%;
}

.cloths p {
  margin: 0;
  font-size: 0.85rem;
  opacity: 0.7;
}

.mark,
.pin {
  display: grid;
  place-items: center;
  width: 18px;
  height: 18px;
  border-radius: 50%;
  background: var(--red);
  box-shadow: 0 0 0 2px var(--ink);
  color: white;
}

.mark svg {
  width: 12px;
  height: 12px;
}

.swatch .mark {
  position: absolute;
  inset: auto -3px -3px auto;
}

/* A pin differs from the mark in its color, its picture and its corner. */
.pin {
  position: absolute;
  inset: -3px auto auto -3px;
  width: 15px;
  height: 15px;
  background: white;
  color: var(--ink);
}

.pin svg {
  width: 11px;
  height: 11px;
  fill: currentColor;
  rotate: 30deg;
}

#goes-next {
  position: relative;
  display: flex;
  gap: 6px;
  align-items: center;
  margin-top: 6px;
  opacity: 1;
}

/* Until it's dyed, the ground is woven calico. */
.stage {
  grid-area: stage;
  position: relative;
  overflow: hidden;
  user-select: none;
  background:
    repeating-linear-gradient(0deg, rgb(120 85 30 / 0.05) 0 1px, transparent 1px 4px),
    repeating-linear-gradient(90deg, rgb(120 85 30 / 0.05) 0 1px, transparent 1px 4px),
    var(--calico);
}

.stage canvas,
.portrait canvas {
  position: absolute;
  inset: 0;
  width: 100%;
  height: 100%;
}

#cloth {
  transition: opacity 350ms;
}

#cloth.faded {
  opacity: 0.07;
}

#riders {
  cursor: crosshair;
  touch-action: none;
}

.bubble {
  position: absolute;
  left: clamp(115px, var(--x), 100% - 115px);
  top: clamp(10px, var(--y) + var(--drop, -85px), 100% - 110px);
  margin: 0;
  padding: 5px 13px;
  translate: -50% 0;
  border: 2px solid var(--ink);
  border-radius: 16px;
  background: white;
  color: var(--ink);
  font: italic 700 1.05rem var(--font-heading);
  white-space: nowrap;
  pointer-events: none;
  transition: left 300ms linear, top 300ms linear;
}

.bubble::after {
  content: "";
  position: absolute;
  left: calc(50% - 5px);
  bottom: -7px;
  width: 11px;
  height: 11px;
  rotate: 45deg;
  border: solid var(--ink);
  border-width: 0 2px 2px 0;
  background: white;
}

.bubble.below {
  --drop: 45px;
}

.bubble.below::after {
  top: -7px;
  rotate: 225deg;
}

.hint {
  position: absolute;
  inset: auto 10px 16px;
  display: flex;
  gap: 12px;
  align-items: center;
  width: fit-content;
  margin-inline: auto;
  padding: 9px 20px;
  border-radius: 24px;
  background: var(--ink);
  color: var(--wax);
  font-size: 1rem;
  line-height: 1.25;
  text-align: center;
  pointer-events: none;
}

.hint p {
  margin: 0;
}

.hint button {
  flex: none;
  pointer-events: auto;
}

/* On a phone the stage comes first, and the controls are scrolled to below it. */
@media (max-width: 720px) and (orientation: portrait) {
  .page {
    grid-template: "masthead" auto "stage" 72svh "panel" auto / minmax(0, 1fr);
    height: auto;
  }

  .masthead {
    padding: 12px 16px 10px;
  }

  .panel {
    gap: 12px;
    padding: 12px 16px 20px;
  }

  .times button,
  .cloths header button {
    height: 36px;
  }

  .portrait {
    order: 1;
    flex: none;
    align-self: center;
    width: 256px;
    height: 380px;
  }
}

@media (max-width: 720px), (max-height: 680px) {
  .masthead h1 {
    font-size: 1.55rem;
  }

  .masthead p {
    margin-top: 4px;
    font-size: 0.8rem;
  }

  .hint {
    bottom: 10px;
    padding: 7px 14px;
    font-size: 0.85rem;
  }
}

.toasts {
  --toasts-inset: 1rem 1rem auto auto;
}
