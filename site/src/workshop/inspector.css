.inspector { padding: 0.6rem 1rem 1rem }
header { display: flex; align-items: center; justify-content: space-between; margin-bottom: 0.6rem }
h2 { margin: 0; font-size: 1.3rem }
.tools { display: flex; flex-wrap: wrap; gap: 1rem 1.25rem; align-items: start; justify-content: center }
