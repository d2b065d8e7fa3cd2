.earlier { display: flex; flex-wrap: wrap; gap: 0.6rem 2.5rem; padding: 0; list-style: none }
.earlier li { display: flex; align-items: center; gap: 0.6rem; margin: 0 }
