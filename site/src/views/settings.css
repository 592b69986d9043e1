.settings { display: flex; flex-wrap: wrap; gap: 0.75rem 1.75rem; align-items: end }
.setting { display: grid; gap: 0.25rem; justify-items: start }
