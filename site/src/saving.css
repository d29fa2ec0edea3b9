.notice {
  display: flex;
  align-items: center;
  justify-content: space-between;
  gap: 12px;
  margin: 0;
  padding: 3px clamp(10px, 2vw, 1.5rem);
  border-bottom: 1px solid #ffffff1f;
  background: #4a1f1c;
  font-size: 0.875rem;
  line-height: 1.25;
}

button { flex: none; padding-inline: 10px; background: #ffffff1f; font-size: inherit; }
