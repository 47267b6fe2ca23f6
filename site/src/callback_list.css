.list > li { flex-wrap: wrap }
.text { flex: 1 1 0 }
.text p { margin: 0.25rem 0 0 }

/* If there's no room, the date wraps, and the badge stays beside it. */
.timing { display: flex; align-items: center; gap: 0.5rem }
.timing small { white-space: normal }

.actions { flex-basis: 100%; flex-wrap: wrap; min-width: 0; justify-content: flex-end }

@media (max-width: 40rem) {
  .actions { display: grid; grid-template-columns: 1fr 1fr }
  .actions .answer { grid-column: 1 / -1 }
}
