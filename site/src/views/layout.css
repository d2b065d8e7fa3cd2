/* This looks like Stet's own notices. Its outline shows only in high contrast. */
.save-warning {
  position: fixed;
  inset: auto 1rem 1rem;
  z-index: 3;
  display: flex;
  align-items: center;
  gap: 1em;
  width: fit-content;
  margin: 0 auto;
  padding: 0 1rem;
  border-radius: 14px;
  outline: 1px solid transparent;
  background: var(--foreground);
  color: var(--background);
  box-shadow: 0 1px 2px #0000000a, 0 6px 20px -4px #0000001f;
}

button {
  flex: none;
  min-height: 1.5rem;
  color: inherit;
  font-weight: 500;
  text-decoration: underline;
}

/* One of those would cover it. */
.save-warning.is-at-top { inset: 1rem 1rem auto }

@media print {
  .save-warning { display: none }
}
