.calendar { display: grid; grid-template-columns: repeat(7, 1fr); gap: 0.3rem }

.calendar a {
  border-radius: 8px;
  font-weight: 600;
  line-height: 2.6rem;
  text-align: center;
  text-decoration: none;
}

i {
  display: inline-block;
  width: 0.85rem;
  height: 0.85rem;
  margin-right: 0.5rem;
  border-radius: 3px;
  vertical-align: -0.1rem;
}

p.muted { font-size: 0.82rem }

.day-worked { background: var(--good); color: var(--panel) }
.day-missed_on_weak_call { background: var(--bad); color: var(--panel) }
.day-missed_on_sound_call { background: var(--signal); color: var(--navy) }
.day-not_workable { background: var(--water); color: var(--foreground) }

/* Each kind of day has its own outline here too, for anyone who can't tell the colours apart. */
@media (forced-colors: active), print {
  .calendar a, i {
    forced-color-adjust: none;
    print-color-adjust: exact;
    border: 2px solid CanvasText;
    outline-color: CanvasText;
  }

  i { width: 1.1rem; height: 1.1rem; vertical-align: -0.2rem }
  :is(.calendar, dt) .day-worked { border-radius: 2rem }
  :is(.calendar, dt) .day-missed_on_weak_call { border-radius: 0 }
  :is(.calendar, dt) .day-missed_on_sound_call { border-style: dashed }
  :is(.calendar, dt) .day-not_workable { border-width: 1px; border-style: dotted }
}
