<svg xmlns="http://www.w3.org/2000/svg" viewBox="-16 -2 32 32"><circle cx="4" cy="25" r="3.5" fill="#7a5a26"/><path d="M0 1C5 1 7 3 7.5 8C8 15 11 20 15 24H-15C-11 20-8 15-7.5 8C-7 3-5 1 0 1Z" fill="#d9a441"/></svg>
