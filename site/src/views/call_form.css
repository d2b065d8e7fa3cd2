form { max-width: none; outline: none }
fieldset { display: grid; gap: 0.375rem; min-width: 0; margin: 0; padding: 0; border: 0 }
legend { margin-bottom: 0.5rem; padding: 0; font-size: 0.9rem; font-weight: 600 }

blockquote {
  padding-left: 0.75rem;
  border-left: 3px solid var(--signal);
  color: inherit;
  font: italic 1rem/1.3 var(--font-heading);
}

blockquote small {
  display: block;
  color: var(--muted-foreground);
  font: 0.75rem/1.5 var(--font-sans);
}

.choice { border: 1px solid var(--border); border-radius: 10px; transition: background 0.1s }
.choice:hover { background: var(--muted) }

.call { display: flex; align-items: center; gap: 0.75rem; padding: 0.45rem 0.75rem }
.call > :global(svg) { width: 1.4rem; height: 1.4rem; color: var(--primary-text) }
.call span { display: grid; line-height: 1.3 }
.call small { color: var(--muted-foreground); font-weight: 400 }

.call:has(:checked) {
  border-color: var(--primary);
  background: var(--selected);
  box-shadow: 0 0 0 1px var(--primary);
}

.confidences { grid-template-columns: repeat(6, 1fr) }
.confidences:disabled { opacity: 0.55; pointer-events: none }
.confidence { display: block; padding: 0.45rem 0; font-size: 0.875rem; text-align: center }

.confidence:has(:checked) {
  border-color: var(--primary);
  background: var(--primary);
  color: var(--primary-foreground);
}

.hint { color: var(--muted-foreground); font-size: 0.78rem }
.evens { grid-column: 1 / -1; margin-top: -0.5rem }

button { width: 100%; min-height: 2.6rem; font-weight: 600 }

.sealed {
  display: flex;
  align-items: center;
  justify-content: center;
  gap: 0.35rem;
  color: var(--muted-foreground);
  font-size: 0.78rem;
}

@media (forced-colors: active) {
  .choice:has(:checked) {
    forced-color-adjust: none;
    border-color: Highlight;
    outline-color: CanvasText;
    background: Highlight;
    color: HighlightText;
    box-shadow: none;
  }

  .call:has(:checked) small, .call:has(:checked) > :global(svg) { color: inherit }
}
