.debrief { outline: none; font-size: 0.875rem }
.part { display: grid; gap: 0.4rem }
.part + .part { padding-top: 0.75rem; border-top: 1px solid var(--border) }

.grade { color: var(--bad) }
.grade.is-sound { color: var(--good) }
.verdict { color: var(--tone) }

.headings {
  display: flex;
  justify-content: space-between;
  color: var(--muted-foreground);
  font-size: 0.72rem;
}

ul { display: grid; margin: -0.25rem -0.5rem 0; padding: 0; list-style: none }

li {
  display: grid;
  grid-template: "label label worth" "pips support worth" / auto 1fr auto;
  align-items: center;
  gap: 0 0.5rem;
  margin: 0;
  padding: 0.25rem 0.5rem;
  border-radius: 8px;
  line-height: 1.3;
}

li.is-chosen { background: var(--selected) }
.label { grid-area: label; font-weight: 600 }
.badge { min-height: 0; padding-block: 0; font-size: 0.68rem }
.support { grid-area: support; color: var(--muted-foreground); font-size: 0.75rem }
.worth { grid-area: worth; font-size: 1.05rem; font-weight: 600 }
.pips { grid-area: pips; display: flex; gap: 2px }
.pips i { width: 8px; height: 8px; border-radius: 50%; box-shadow: inset 0 0 0 1px var(--input) }
.pips .is-lit { background: var(--good); box-shadow: none }

.sum { display: grid; grid-template-columns: repeat(3, 1fr); gap: 0.375rem; text-align: center }
.sum div { padding: 0.3rem; border-radius: 8px; background: var(--paper); line-height: 1.25 }
.sum dt { color: inherit; font-size: 0.72rem }
.sum dd { font-size: 1.15rem; font-weight: 700 }
.sum .luck dd { color: var(--luck) }
.sum .total { background: var(--navy); color: #fff }

@media (forced-colors: active) {
  .pips i { forced-color-adjust: none; box-shadow: inset 0 0 0 1px CanvasText }
  .pips .is-lit { background: CanvasText }
}

@media print {
  .sum .total { border: 2px solid; background: none; color: var(--navy) }
}
