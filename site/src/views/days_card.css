.calendar { display: grid; grid-template-columns: repeat(7, 1fr); gap: 0.3rem }

.calendar a {
  border-radius: 8px;
  font-weight: 600;
  line-height: 2.6rem;
  text-align: center;
  text-decoration: none;
}

i {
  display: inline-block;
  width: 0.85rem;
  height: 0.85rem;
  margin-right: 0.5rem;
  border-radius: 3px;
  vertical-align: -0.1rem;
}

p.muted { font-size: 0.82rem }

.day-worked { background: var(--good); color: var(--panel) }
.day-missed_on_weak_call { background: var(--bad); color: var(--panel) }
.day-missed_on_sound_call { background: var(--signal); color: var(--navy) }
.day-not_workable { background: var(--water); color: var(--foreground) }
