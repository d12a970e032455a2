/* The notice that gives the verdict. It's placed and measured against .ring (poster.css), which
   holds the stage and the bill, so 1cqw is a hundredth of the stage's width. */
.notice {
  display: grid;
  gap: 0.7rem;
  justify-items: center;
  padding: 1.4rem 1.6rem 1.6rem;
  border: 6px double var(--ink);
  background: var(--cream);
  box-shadow: 8px 8px 0 #0007;
  font-size: 1.1rem;
  line-height: 1.3;
  text-align: center;

  h2, p { margin: 0 }
  .lettering { height: 7cqw; filter: drop-shadow(2px 2px 0 var(--gold)) }
  &.won h2 { color: var(--red) }
}

/* It has four places. In a wide window, a win's is pasted over the stage, left of the broker. */
.notice { position: absolute; top: 11cqw; left: 17cqw; width: 48cqw; rotate: -2deg }

/* Where the last price is under the stage, a win's is higher and wider, so as not to hang over it. */
@media (min-width: 641px) and (max-width: 960px) {
  .notice.won { top: 4cqw; left: 6cqw; width: 63cqw; font-size: clamp(0.9rem, 2.2cqw, 1.1rem) }
}

/* A loss can have three causes, so its notice is wider and closer set, to stay within the stage. */
@media (min-width: 641px) {
  .notice:not(.won) {
    top: 27.5cqw;
    left: 6cqw;
    gap: 1.1cqw;
    width: 63cqw;
    padding: 2cqw 2.4cqw 2.4cqw;
    font-size: clamp(0.9rem, 2.2cqw, 1.1rem);
    translate: 0 -50%;
  }
}

/* A phone's stage is too small for either, so the notice goes under it. */
@media (max-width: 640px) {
  .notice { position: static; width: auto; padding: 1rem; box-shadow: none; rotate: none }
  .notice .lettering { height: 12cqw }
}
