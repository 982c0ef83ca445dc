.lesson {
  display: grid;
  grid-template-columns: 21rem minmax(0, 1fr);
  gap: 1rem 2rem;
  align-items: start;
  padding-block: 1.5rem;
  border-top: 1px solid var(--border);
}

.lesson p { font-size: 1.05rem; line-height: 1.5 }
h2 { font-size: 1.5rem }
p { margin: 0 }

@media (max-width: 60rem) {
  .lesson { grid-template-columns: minmax(0, 1fr) }
}
