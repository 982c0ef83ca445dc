.workshop, .boards { display: grid; grid-template-columns: repeat(2, minmax(0, 1fr)) }
.workshop { grid-template-columns: minmax(0, 4fr) minmax(0, 5fr); gap: 0.9rem; align-content: start }
.boards { position: relative; grid-column: 1 / -1; gap: 0.25rem 1.25rem; padding: 0.7rem 1.25rem 0.7rem 1.9rem }
.boards p { grid-column: 1 / -1; margin: 0; text-align: center }
.undo-buttons { position: absolute; top: 0.7rem; right: 1.25rem; display: flex; gap: 0.4rem }

@media (max-width: 60rem) {
  .workshop, .boards { grid-template-columns: minmax(0, 1fr) }
  .boards { padding-right: 0.5rem }
  .undo-buttons { position: static; margin-bottom: 0.4rem }

  /* The bad joins would push the sliders far from the pictures. Tab follows the same order. */
  .last-if-stacked { order: 1 }
  .workshop { reading-flow: grid-order }
}
