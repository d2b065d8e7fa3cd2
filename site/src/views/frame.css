.top-bar {
  display: flex;
  align-items: center;
  justify-content: space-between;
  gap: 0.5rem;
  min-height: 3rem;
  padding: 0 max(1rem, 50% - 39rem);
  background: var(--navy);
  color: #fff;
}

.name {
  display: flex;
  align-items: center;
  gap: 0.4rem;
  color: inherit;
  font: 600 1.15rem var(--font-heading);
  text-decoration: none;
}

.name img { width: 2rem; height: 2rem }
