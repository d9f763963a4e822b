.stage {
  display: grid;
  grid-template-columns: minmax(0, 1fr) minmax(0, 2.1fr) minmax(0, 1fr);
  align-items: center;
  gap: 1rem 2rem;
  margin-top: -1.5rem;
}

.wing { container-type: inline-size; display: grid; justify-items: center; gap: 0.8rem; }
.tally { display: grid; margin: 0; color: var(--mist); line-height: 1.3; text-align: center; overflow-wrap: anywhere; }

/* The count is never rounded or cut, so it shrinks to fit, and wraps if it must. */
#count { color: #fff3d6; font-size: clamp(0.9rem, 195cqi / var(--figures), 2.6rem); font-weight: 400; }

.perform { width: 11rem; min-height: 3.1rem; border-radius: 2rem; box-shadow: 0 0 2rem #e9c27440; font-size: 1.3rem; }
.tempo { gap: 0; width: 11rem; color: var(--mist); font-weight: 400; text-align: center; }

/* Each icon goes above its words, so that the two fit side by side even on a phone. */
.shuffling { display: flex; justify-content: center; gap: 0.4rem; width: min(100%, 100cqi); }
.shuffling button { flex: 0 1 8rem; flex-direction: column; gap: 0.15rem; min-width: 0; height: auto; padding: 0.4rem 0.2rem; line-height: 1.15; white-space: normal; }

@media (max-width: 860px) {
  .stage { grid-template-columns: repeat(2, minmax(0, 1fr)); gap: 1.5rem 0.5rem; margin-top: 0; }
  .lectern { grid-area: 1 / 1 / 2 / 3; }
  .perform, .tempo { width: min(11rem, 92cqi); }
}
