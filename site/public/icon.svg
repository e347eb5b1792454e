<svg xmlns="http://www.w3.org/2000/svg" viewBox="0 0 32 32"><path d="M24 3l4 1c3 14-8 27-24 23l-1-3c12 0 21-7 21-21z" fill="#f2c527" stroke="#6b5a2e" stroke-width="2" stroke-linejoin="round"/></svg>
