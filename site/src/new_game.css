.modes { display: grid; gap: 0.5rem }

.modes button {
  display: grid;
  justify-content: start;
  justify-items: start;
  gap: 0.1rem;
  height: auto;
  padding: 0.7rem 1rem;
  text-align: start;
  white-space: normal;
}

b { font-size: 1.1rem }
