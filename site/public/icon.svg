<svg xmlns="http://www.w3.org/2000/svg" viewBox="0 0 32 32"><rect width="32" height="32" rx="7" fill="#0a111c"/><path d="M16 4c2 6 8 9 8 16a8 8 0 0 1-16 0c0-3 2-5 3-7l2 3c2-4 2-8 3-12z" fill="#4cc9f0"/></svg>
