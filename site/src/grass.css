ul {
  display: grid;
  grid-template-columns: repeat(3, 1fr);
  gap: 1rem;
  margin: 0;
  padding: 0;
  list-style: none;
}

li { position: relative }

canvas { display: block; width: 100%; filter: drop-shadow(0 4px 2px rgb(20 50 10 / 0.45)) }

.letter { position: absolute; top: 0; left: 0 }
