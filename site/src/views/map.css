.scroller { container-type: inline-size; flex: none; max-height: var(--map-height, 80dvh); overflow: auto; scroll-padding: 0 0 5rem 6rem }

.chart {
  --gutter: 5px;
  --side: 5.6rem;
  /* The marks share the room that the labels leave, and scroll if they'd be too small to press. */
  --gutters: calc(var(--blocks) * var(--gutter) + 2px);
  --widest: calc((100cqw - var(--side) - var(--gutters)) / var(--columns));
  --tallest: calc((var(--map-height, 80dvh) - 5.5rem - var(--gutters)) / var(--rows));
  --cell: round(down, clamp(1.07rem, min(var(--widest), var(--tallest)), 2.6rem), 1px);
  display: grid;
  gap: var(--gutter);
  width: max-content;
  min-width: 100%;
  font-size: 0.78rem;
}

.band { display: flex; gap: var(--gutter) }

/* The labels stay in view while a large map scrolls. */
.side-labels { position: sticky; z-index: 1; inset-inline-start: 0; display: flex; gap: var(--gutter); background: var(--night) }
.side-labels .setting-name { width: 1rem; contain: size; writing-mode: vertical-rl; rotate: 180deg }
.side-labels .labels { width: calc(var(--side) - 1rem - var(--gutter)); text-align: end }
.setting-name { font-size: 0.7rem; line-height: 1rem; text-align: center; color: #8f94c8 }
.setting-name, .label { overflow: hidden; text-overflow: ellipsis; white-space: nowrap }
.label { display: block; line-height: var(--cell); color: #c9cdf0; transition: color 0.15s }
.label.lit { color: white; text-shadow: 0 0 0.5px white, 0 0 8px var(--star) }

.foot { position: sticky; z-index: 2; bottom: 0; background: var(--night); padding-top: 2px; padding-inline-start: calc(var(--side) + var(--gutter)) }
.foot-block { display: grid; grid-template-rows: 1fr auto; gap: 0.2rem }
.foot .labels { display: flex }
.foot .label { max-height: 5.5rem; writing-mode: vertical-rl; rotate: 180deg; text-align: end }
.foot .setting-name { contain: inline-size }

.block {
  display: grid;
  grid-template-columns: repeat(var(--size), var(--cell));
  border-radius: 6px;
  background: rgb(255 255 255 / 0.055);
}

.mark {
  display: grid;
  place-items: center;
  width: var(--cell);
  height: var(--cell);
  min-height: 0;
  padding: 0;
  border-radius: 6px;
  transition: opacity 0.15s, background-color 0.15s;
}

button.mark:hover { background: rgb(255 255 255 / 0.14) }
button.mark[aria-pressed="true"] { background: rgb(255 255 255 / 0.14); box-shadow: inset 0 0 0 1.5px white }
.mark.faded { opacity: 0.22 }
.mark.faded.untried { opacity: 0.5 }
.mark.own { background: rgb(110 231 190 / 0.2); box-shadow: inset 0 0 0 1.5px #6ee7be }
.mark::before { content: ""; width: round(var(--cell) * var(--span), 2px); aspect-ratio: 1; transition: width 0.3s }

.once::before, .several::before {
  background: var(--star);
  clip-path: polygon(50% 0, 61% 39%, 100% 50%, 61% 61%, 50% 100%, 39% 61%, 0 50%, 39% 39%);
}

.once { --span: 0.46 }
.several { --span: 0.68; --star: white; background-image: radial-gradient(closest-side, rgb(150 170 255 / 0.4), transparent) }
.untried { --span: 0.52 }
.untried::before { border: 2px solid var(--hole); border-radius: 50%; background: rgb(255 180 58 / 0.14) }
.forbidden { --span: 0.38 }

.forbidden::before {
  background: #f2738c;
  clip-path: polygon(14% 0, 50% 36%, 86% 0, 100% 14%, 64% 50%, 100% 86%, 86% 100%, 50% 64%, 14% 100%, 0 86%, 36% 50%, 0 14%);
}

.impossible { --span: 0.40 }
.impossible::before { height: 2px; aspect-ratio: auto; background: #f2738c }

.key { display: grid; gap: 0.4rem }
.scroll-hint { padding: 0.2rem 0.5rem; border-radius: var(--radius); background: rgb(255 255 255 / 0.12) }
.legend { --cell: 1.3rem; display: flex; flex-wrap: wrap; gap: 0 0.4rem; margin: 0; padding: 0; font-size: 0.78rem; color: #c9cdf0 }
.legend li { display: flex; align-items: center; gap: 0.1rem; margin: 0 }
