/* The poster is as large as will fit in the window's height. */
.poster {
  --wings: 17.5rem;
  max-width: clamp(1120px, (100dvh - 290px) * 1.818 + 350px, 1700px);
  margin: 0 auto;
  padding: 14px 20px 20px;
  background: radial-gradient(ellipse at top, #faeecb, var(--cream) 60%, #e8d19b);
  border: 5px solid var(--ink);
  outline: none;
  box-shadow: inset 0 0 0 3px var(--gold), inset 0 0 0 5px var(--cream), inset 0 0 0 7px var(--red);
}

.lettering { display: block; fill: none; stroke: currentColor; stroke-width: 9; overflow: visible }

.masthead {
  display: grid;
  grid-template-columns: 1fr 64% 1fr;
  gap: 1rem;
  align-items: center;
  padding: 6px 0 10px;

  h1 { margin: 0; color: var(--red) }
  .lettering { width: 100%; filter: drop-shadow(1.5px 1.5px 0 var(--gold)) drop-shadow(1.5px 1.5px 0 var(--ink)) }
  p { margin: 0; font-size: 0.72rem; letter-spacing: 0.14em; text-align: center; text-transform: uppercase }

  b {
    display: block;
    margin: 2px 0;
    padding: 2px 0;
    border-block: 3px double var(--red);
    color: var(--teal);
    font-size: 0.9rem;
    letter-spacing: 0.03em;
  }
}

.tickets {
  display: grid;
  grid-template-columns: repeat(7, 1fr);
  gap: 6px;
  margin-bottom: 10px;
  border: 0;
  box-shadow: none;

  [role="tab"] {
    display: flex;
    flex-wrap: wrap;
    gap: 0 0.45em;
    justify-content: center;
    align-items: baseline;
    height: auto;
    min-height: 0;
    margin: 0;
    padding: 6px;
    border: 0;
    border-radius: 0;
    background: #e3c377;
    box-shadow: none;
    color: var(--ink);
    font-size: 0.95rem;
    /* A ticket has a notch in each end. */
    mask: radial-gradient(circle 5px at 5px 50%, #0000 95%, #000) -5px 0;
  }

  [role="tab"]:hover { background: var(--gold) }
  [role="tab"]:focus-visible { outline: 2px solid var(--paper); outline-offset: -5px }
  [role="tab"][aria-selected="true"] { background: var(--ink); color: var(--paper) }
  small { color: inherit; font-size: 0.8rem; font-style: italic }
  .record { font-style: normal; font-weight: bold }
}

.house { display: grid; grid-template-columns: minmax(0, 1fr) var(--wings); gap: 0 18px; padding: 0 }
.ring { position: relative; align-self: start; border: 4px solid var(--ink); container-type: inline-size }

/* Its first cell also has a hidden boast, from steady_buttons.css. */
.billing {
  display: grid;
  grid-template-columns: 1fr 52cqw 1fr;
  gap: 2cqw;
  place-items: center;
  margin: 0;
  padding: 1.5cqw 2.5cqw;
  border-top: 4px solid var(--ink);
  outline: 1.5px solid var(--gold);
  outline-offset: -7px;
  background: var(--red);
  color: var(--paper);
  font-size: max(0.85rem, 1.9cqw);
  line-height: 1.2;
  text-align: center;

  .lettering { height: 6.2cqw; filter: drop-shadow(2px 2px 0 var(--ink)) }
  b { display: block; color: #ffd96a; font-size: 1.3em; font-style: normal }
  .caution { color: #ffd96a; font-style: normal; font-weight: bold }
}

.last-price {
  display: none;
  gap: 12px;
  align-items: baseline;
  margin: 0;
  padding-left: 12px;
  border-top: 2px solid var(--ink);

  i { color: var(--teal) }
  b { flex: 1; padding: 5px; background: var(--paper); font: bold 1rem var(--font-tape); letter-spacing: 0.1em; text-align: center }
  .ruinous { background: var(--ruinous); color: #fff }
}

@media (max-width: 1180px), (max-height: 750px) {
  .tickets [role="tab"] { flex-direction: column; align-items: center; padding-block: 3px; line-height: 1.15 }
}

/* A name and a record share the line under the date, so that a win doesn't push the stage down. */
@media (min-width: 641px) {
  .tickets [role="tab"]:has(.record) {
    flex-direction: row;
    align-content: center;
    align-items: baseline;
    padding-block: 0;
    line-height: 1.15;

    b { flex-basis: 100% }
  }
}

@media (max-width: 1100px) {
  .masthead { grid-template-columns: minmax(0, 44rem); justify-content: center }
  .masthead p { display: none }
}

@media (max-width: 960px) {
  .house { grid-template-columns: minmax(0, 1fr) }
  .last-price { display: flex }
}

@media (max-width: 640px) {
  .poster { padding: 8px 4px 16px; border: 0; box-shadow: none }
  .tickets { gap: 2px }
  .tickets [role="tab"] { min-height: 2.5rem; padding: 2px 0; font-size: 0.75rem; mask: none }
  .tickets small { font-size: 0.7rem; white-space: normal }
  .tickets small:not(.record) { display: none }
  .ring { border-width: 2px }
  .billing { grid-template-columns: 1fr; gap: 4px; padding: 12px }
  .billing .lettering { height: 10cqw }
  .billing b { display: inline; font-size: 1em }
}
