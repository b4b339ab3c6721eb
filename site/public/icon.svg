<svg xmlns="http://www.w3.org/2000/svg" viewBox="0 0 32 32"><rect width="32" height="32" rx="7" fill="#f2b544"/><path d="M16 5l7 9H9zM16 27l7-9H9z" fill="#161b26"/></svg>
