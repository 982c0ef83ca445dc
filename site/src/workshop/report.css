.report { --gap: 0.65rem; padding: 1rem }
.row { --gap: 0.4rem }
h2 { font-size: 1.3rem }
p, .alert { margin: 0 }

ul { margin: 0; padding: 0; list-style: none }
li + li { border-top: 1px solid var(--border) }

li button {
  display: flex;
  gap: 0.6rem;
  align-items: center;
  justify-content: start;
  width: 100%;
  padding: 0.4rem 0.2rem;
  text-align: start;
  outline-offset: -2px;
}

li button:hover { background: var(--muted) }

.fault-sign {
  display: grid;
  flex: none;
  place-items: center;
  width: 1.3rem;
  height: 1.3rem;
  border-radius: 50%;
  background: var(--red-pen);
  color: #fff;
  font-size: 0.75rem;
}

.fault-sign.is-width { background: var(--amber); color: var(--ink) }
