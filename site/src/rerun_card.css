.to-invite { display: grid; gap: .5rem 1rem; grid-template-columns: repeat(auto-fill, minmax(9rem, 1fr)) }
