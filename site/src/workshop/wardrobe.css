.portrait { flex: none; width: 5.4rem }
.fields { display: grid; flex: 1 1 12rem; grid-auto-rows: minmax(2.3rem, auto); gap: 0.55rem }
label { grid-template-columns: 3.6rem minmax(0, 1fr); align-items: center }
label > * { grid-column: auto; width: 100%; min-width: 0 }
.crayons { display: flex; gap: 0.45rem; align-items: center }
.crayons span { width: 4rem; flex: none }

.crayons input {
  appearance: none;
  flex: none;
  width: 1.7rem;
  height: 1.7rem;
  margin: 0;
  border: 1px solid #8888;
  border-radius: 50%;
  background-image: none;
  cursor: pointer;
}

.crayons input:checked { box-shadow: 0 0 0 2px var(--card), 0 0 0 4px var(--foreground) }
.crayons input:focus-visible { outline-offset: 5px }
