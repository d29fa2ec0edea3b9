.app { display: flex; flex-direction: column; min-height: 100dvh; outline: none; }

header {
  display: flex;
  align-items: center;
  gap: 0.25rem;
  min-height: 3.1rem;
  padding: 0.3rem clamp(0.6rem, 2vw, 1.5rem);
  border-bottom: 1px solid var(--border);
}

h1 { flex: 1; margin: 0; font-size: clamp(0.95rem, 3.6vw, 1.3rem); line-height: 1.1; }
