<svg xmlns="http://www.w3.org/2000/svg" viewBox="-18 5 36 36"><rect x="-18" y="5" width="36" height="36" rx="7" fill="#1f4034"/><g fill="#d9b458"><circle cy="34" r="3"/><path d="M-13 33q4-4 4-13a9 10 0 0 1 18 0q0 9 4 13z"/></g></svg>
