<svg xmlns="http://www.w3.org/2000/svg" viewBox="0 0 32 32"><rect width="32" height="32" rx="7" fill="#2b1f38"/><path fill="#e9c46a" d="M3 25q4-3 7-3l4-14 5-4 6 5h-6l3 13q3 0 7 3-13 4-26 0Z"/></svg>
