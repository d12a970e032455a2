/* The foot of the poster. On a narrow screen, steady_buttons.css gives it a least height. */
.company {
  margin-top: 30px;
  text-align: center;

  h2 { display: flex; gap: 1.2rem; align-items: center; margin: 0 0 16px; color: var(--teal) }
  h2::before, h2::after { content: ""; flex: 1; border-top: 6px double var(--red) }
  .lettering { height: 42px; filter: drop-shadow(1.5px 1.5px 0 var(--gold)) }

  ul { display: flex; flex-wrap: wrap; gap: 20px 14px; margin: 0; padding: 0 }
  li { display: flex; flex: 1 1 8.2rem; flex-direction: column; gap: 6px; align-items: center; margin: 0 }
  li svg { width: 104px; border: 5px double var(--gold); border-radius: 50%; background: var(--teal) }
  h3 { max-width: 8.6rem; margin: 0; color: var(--red); font-size: 0.9rem; font-weight: bold; letter-spacing: 0.03em; text-transform: uppercase }
  p { margin: 0; font-size: 0.92rem; line-height: 1.3 }
  i { margin-top: auto; color: var(--teal) }
}

.small-print {
  display: flex;
  flex-wrap: wrap;
  gap: 12px 40px;
  margin: 18px 8px 0;
  padding-top: 14px;
  border-top: 1px solid var(--ink);
  text-align: left;

  > * { flex: 1 1 14rem; margin: 0 }
  > :first-child { flex-grow: 3 }
  dl > * { padding-block: 1px; border: 0 }
  kbd kbd { border-color: var(--ink); background: var(--paper); color: var(--ink) }
}
