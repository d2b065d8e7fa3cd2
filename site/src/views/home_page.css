.pitch {
  display: grid;
  gap: 0.9rem;
  max-width: 38rem;
  padding: clamp(0.5rem, 3vw, 2rem) clamp(0rem, 2vw, 1.5rem) 0;
}

h1 { font-size: clamp(1.9rem, 4.5vw, 3.2rem); line-height: 1.08 }
.pitch p { font-size: 1.05rem }

.start, .other { min-height: 2.75rem; padding-inline: 1.25rem; font-size: 1rem; font-weight: 600 }
.start { border-color: transparent; background: var(--signal); color: var(--navy) }
.start:hover { background: #ffd466 }
.other { border: 1px solid #fff9; background: #0d2c4566; color: #fff }

.how { align-items: center; gap: 1.5rem 3rem; padding-block: 1.5rem }
ol { display: grid; gap: 1.1rem; margin: 0; padding: 0; list-style: none; counter-reset: step }
li { position: relative; margin: 0; padding-left: 2.75rem; counter-increment: step }
li p { color: var(--muted-foreground) }

li::before {
  content: counter(step);
  position: absolute;
  left: 0;
  width: 1.9rem;
  border-radius: 50%;
  background: var(--signal);
  color: var(--navy);
  font-weight: 700;
  line-height: 1.9rem;
  text-align: center;
}

footer {
  display: flex;
  flex-wrap: wrap;
  align-items: center;
  justify-content: space-between;
  gap: 1rem;
  padding: 0 0.5rem;
}

footer p { max-width: 28rem; font-size: 0.82rem }
form, label { display: flex; flex-direction: row; align-items: center; gap: 0.5rem }
form button { border: 1px solid var(--input); background: var(--panel) }
input { width: 6.5rem }

@media (min-width: 62rem) {
  .how { grid-template-columns: minmax(0, 2fr) minmax(0, 3fr) }
}
