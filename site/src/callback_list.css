.list > li { flex-wrap: wrap }
.text { flex: 1 1 13rem }
.text p { margin: 0.25rem 0 0 }
.actions { flex-basis: 100%; flex-wrap: wrap; min-width: 0; justify-content: flex-end }
