.verdict {
  position: absolute;
  top: 36%;
  left: 5%;
  display: grid;
  justify-items: start;
  gap: 0.5rem;
  width: min(max(38%, 19rem), 90%);
  padding: 0.9rem 1.1rem;
  border: 1px solid #f6c56255;
  border-radius: 12px;
  background: #14110fe8;
  box-shadow: 0 8px 40px #0008;
}

p { margin: 0; }
h2 { display: flex; align-items: center; gap: 0.4rem; margin: 0; font: 600 1.4rem var(--font-heading); }

@container (width < 30rem) {
  .verdict { top: auto; bottom: 3%; gap: 0.3rem; padding: 0.5rem 0.8rem; }
}
