header { display: flex; align-items: center; justify-content: space-between }
h2 { font-size: var(--heading-size, 1.7rem) }
