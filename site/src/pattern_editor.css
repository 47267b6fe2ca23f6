.step-fields { display: grid; gap: 0.5rem }
.step-fields > div { display: grid; grid-template-columns: 6rem 8rem 1fr auto; gap: 0.5rem; align-items: start }
.step-fields input { width: 100% }

@media (max-width: 40rem) {
  .step-fields > div { grid-template-columns: 6rem 1fr auto }
  .hint { grid-area: 2 / 1 / auto / 3; margin-bottom: 0.5rem }
}
