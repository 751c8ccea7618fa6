.page-heading { display: flex; flex-wrap: wrap; gap: 0.6rem; align-items: center; justify-content: space-between; margin-block: 0.4rem 1rem }
.page-heading h2 { font-size: 1.9rem; font-style: italic; font-weight: 400 }
