/* The panel takes its height from the stage beside it, and a long running order scrolls. */
.wings {
  display: flex;
  flex-direction: column;
  gap: 12px;
  min-height: 490px;
  contain: size;
  font-size: 0.95rem;
  line-height: 1.25;

  h2, h3, p, ol { margin: 0 }
  ol { padding: 0; list-style: none }
  header, .introduction { text-align: center }
  h2 { color: var(--red); font-size: 1.4rem; font-weight: bold; letter-spacing: 0.06em; text-transform: uppercase }
  .terms { margin-bottom: 4px; color: var(--teal); font-size: 0.85rem; font-style: italic }
  > .primary { flex: none }

  h3 {
    display: flex;
    justify-content: space-between;
    align-items: baseline;
    margin-bottom: 5px;
    border-bottom: 3px double var(--ink);
    font-size: 0.8rem;
    font-weight: bold;
    letter-spacing: 0.12em;
    text-transform: uppercase;
  }

  small { color: var(--teal); font: italic 0.85rem var(--font-sans); letter-spacing: 0; text-transform: none }
}

.tape-left, .fare li { position: relative; isolation: isolate; text-align: center }
.fill { position: absolute; inset: 0 auto 0 0; z-index: -1; background: #ecc660 }
.tape-left { padding: 3px; border: 1.5px solid var(--ink); background: var(--paper) }
.tape-left.short { color: var(--paper); font-weight: bold }
.tape-left.short .fill { background: var(--red) }

.order { flex: 1; min-height: 0; overflow-y: auto }
.order ul { gap: 0 }
.order li { min-height: 0; margin: 0; padding: 0; border: 0; background: none; box-shadow: none }
.order .how { margin-top: 8px; text-align: center }

.stop {
  display: flex;
  flex: 1;
  gap: 8px;
  align-items: baseline;

  b { flex: none; width: 20px; border-radius: 50%; background: var(--ink); color: var(--paper); font: bold 12px/20px var(--font-tape); text-align: center }
  span { flex: none }
  /* The loads make a column at the right, and what doesn't fit beside one goes under it. */
  small { display: flex; flex: 1; flex-flow: row-reverse wrap; gap: 0 7px; font-size: 0.8rem; line-height: 1; white-space: nowrap }
  i + i, strong + i { margin-right: auto }
  strong { color: var(--ink) }
  .overloaded { color: var(--red) }
}

.tools { display: flex; flex-wrap: wrap; gap: 5px; margin-top: auto }
.choices { display: flex; flex-basis: 100%; gap: inherit }
.tools button { flex: auto; padding-inline: 6px; font-size: 0.85rem }

.fare li { margin: 0 0 2px; padding: 3px; background: #fdf5dc88; font-size: 1.05rem; font-style: italic }
.fare li[aria-current="true"] { font-weight: bold }

.reading li {
  margin: 0 0 4px;
  padding: 3px;
  border-block: 1px solid #3a302666;
  background: var(--paper);
  font: bold 0.95rem var(--font-tape);
  letter-spacing: 0.1em;
  text-align: center;

  &:not(:last-child) { color: #6d6555 }
  &.ruinous { background: var(--ruinous); color: #fff }
}

/* Beside the stage, the running order's rows are closer, to leave room for the buttons. */
@media (min-width: 961px) {
  .order .sortable-handle { height: 24px; min-height: 0; padding-block: 3px }
}

/* Beside a small stage it's all closer set, and ends above the window's foot. The panel begins at
   most 161px down, and 484px is enough for the longest running order under two lines of a hint. */
@media (min-width: 961px) and (max-height: 780px), (min-width: 961px) and (max-width: 1240px) {
  .wings { gap: 6px; min-height: 484px; max-height: calc(100dvh - 166px) }
  .wings .terms { margin-bottom: 0 }
  .wings > #start { min-height: 2.25rem }
  .order .sortable-handle { height: 22px; padding-block: 2px }
  .tools button { height: 28px; min-height: 0; padding-block: 0 }
}

/* Under the stage the panel is as tall as what's in it, and steady_buttons.css reorders it. */
@media (max-width: 960px) {
  .wings { min-height: 0; padding: 12px 8px 0; contain: none }
}
