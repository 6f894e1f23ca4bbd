.prizes { display: flex; flex-wrap: wrap; gap: 0.2rem 0.9rem; }
