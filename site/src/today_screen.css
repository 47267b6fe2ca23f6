.outlook { display: grid; grid-template-columns: 18rem minmax(0, 1fr); gap: 0; padding: 0; overflow: hidden }
.work { display: grid; grid-template-columns: minmax(0, 1fr) 21rem; gap: 1.5rem; align-items: start }

@media (max-width: 56rem) {
  .outlook, .work { grid-template-columns: minmax(0, 1fr) }
}
