/* The picture is as large as it can be without running off the bottom of the window. */
.trick {
  display: grid;
  grid-template-columns: min(100%, max(40rem, (100dvh - 17.5rem) * 2.16));
  justify-content: center;
  overflow: clip;
}

header {
  z-index: 1;
  display: flex;
  flex-wrap: wrap;
  gap: 0.75rem 1rem;
  align-items: center;
  margin-bottom: 1rem;
}

header div { flex: 999 1 18rem }
h2 { margin: 0; font-size: 2.4rem; line-height: 1.1 }
p { margin: 0; font-size: 1.05rem }
.is-swapped h2 { color: var(--pencil) }

.swap {
  flex: 1 0 auto;
  min-height: 3rem;
  padding-inline: 1.4rem;
  border: 0;
  background: var(--pencil);
  color: var(--ink);
  font-size: 1.1rem;
  font-weight: 700;
  outline-color: var(--chalk);
}

.swap:hover { background: #ffda73 }
.picture { cursor: pointer }
.onward { margin-top: 0.8rem; text-align: center }

@media (max-width: 40rem) {
  header { padding: 0.5rem 0.5rem 0 }
  header p { min-height: 2lh }
}

/* One piece is lifted over the other, and then the heads are counted off. The lift has two names,
   since an animation only plays again when its name changes. */
@media (prefers-reduced-motion: no-preference) {
  .trick :global(.piece) { transition: transform 1.3s ease-in-out }
  .is-swapped :global(.piece-left .paper) { animation: lift-over 1.3s ease-in-out }
  .is-printed.has-moved :global(.piece-left .paper) { animation: lift-back 1.3s ease-in-out }
  .has-moved h2, .has-moved p { animation: appear 0.4s 1.2s backwards }
  .has-moved :global(.head-numbers span) { animation: appear 0.25s calc(1.2s + var(--order) * 70ms) backwards }
}

@keyframes lift-over { 30%, 70% { transform: translateY(-170px); filter: drop-shadow(0 70px 50px #0007) } }
@keyframes lift-back { 30%, 70% { transform: translateY(-170px); filter: drop-shadow(0 70px 50px #0007) } }
@keyframes appear { from { opacity: 0; translate: 0 0.3em } }
