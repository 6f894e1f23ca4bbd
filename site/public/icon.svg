<svg xmlns="http://www.w3.org/2000/svg" viewBox="0 0 32 32"><rect width="32" height="32" rx="7" fill="#241b4d"/><path d="M16 4q2 10 12 12-10 2-12 12-2-10-12-12 10-2 12-12z" fill="#f5c04e"/></svg>
