<svg xmlns="http://www.w3.org/2000/svg" viewBox="0 0 48 48"><rect width="48" height="48" rx="11" fill="#1d6480"/><path fill="#fff" d="M4 23q12-13 20 0 8-13 20 0-12-5-18 7h-4q-6-12-18-7z"/></svg>
