.head-numbers {
  container-type: inline-size;
  display: grid;
  grid-template-columns: repeat(13, minmax(0, 1fr));
  padding-top: 0.3rem;
  font-weight: 700;
}

.head-numbers div {
  display: flex;
  flex-wrap: wrap;
  gap: 0 0.4em;
  justify-content: center;
  font-size: max(0.8rem, 2cqi);
}
