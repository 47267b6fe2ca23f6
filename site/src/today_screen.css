.outlook { display: grid; grid-template-columns: 18rem minmax(0, 1fr); gap: 0; padding: 0; overflow: hidden }
.alert { max-width: none }

@media (max-width: 56rem) {
  .outlook { grid-template-columns: minmax(0, 1fr) }
}
