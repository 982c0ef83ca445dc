@import "stet/look";

@palette { color: #1f6b58; gray: warm }

:root {
  --font-heading: Georgia, "Liberation Serif", serif;
  --radius: 10px;
  --background: light-dark(#faf5e9, #1b1a17);
  --mat: #1d4d43;
  --chalk: #fffaf0;
  --ink: #33261f;
  --pencil: #f9c846;
  --red-pen: #d23a2a;
  --amber: #f59e0b;
}

h1, h2, h3 { font-family: var(--font-heading); font-weight: 700; letter-spacing: 0 }

.page { max-width: 100rem; margin-inline: auto; padding: 0 clamp(0.6rem, 2vw, 1.5rem) 1rem }

.masthead {
  display: flex;
  flex-wrap: wrap;
  gap: 0.25rem 2rem;
  align-items: center;
  justify-content: space-between;
  padding-block: 0.8rem;
}

.masthead h1 { margin: 0; font-size: 1.9rem }
.masthead em { color: light-dark(var(--red-pen), var(--pencil)) }

/* Pictures lie on a green cutting mat. */
.mat {
  --grid-line: #ffffff10 1px, transparent 1px;
  padding: clamp(0.5rem, 1.5vw, 1.25rem);
  border-radius: 16px;
  background: linear-gradient(var(--grid-line)), linear-gradient(90deg, var(--grid-line)), var(--mat);
  background-size: 28px 28px;
  color: var(--chalk);
}

.picture { display: block; width: 100%; overflow: visible; user-select: none }

[role="tab"] { font-size: clamp(0.85rem, 3.4vw, 1rem) }
[role="tabpanel"] { margin: 0; padding: 0 }

/* The margin takes a link past the masthead, to the very top. */
.screen-top { scroll-margin-top: 100rem }

.alert { margin: 0 0 0.9rem }
.diagram { display: block; width: 100%; border-radius: var(--radius); background: #fbefd5 }

@page { size: landscape; margin: 12mm }

@media print {
  :root { --background: #fff }
  .masthead, .alert { display: none }
  .page { padding: 0 }
}
