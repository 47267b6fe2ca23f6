.list > li { flex-wrap: wrap }
.text { flex: 1 1 13rem }
.text p { margin: 0 }
.buttons { margin-inline-start: auto; min-width: 0 }
.crowded { flex-wrap: wrap; justify-content: flex-end }
.contact { font-size: 0.8125rem; overflow-wrap: anywhere }
.ticked .name { color: var(--muted-foreground); text-decoration: line-through }
