<svg xmlns="http://www.w3.org/2000/svg" viewBox="0 0 32 32"><rect width="32" height="32" rx="7" fill="#070b1c"/><circle cx="16" cy="16" r="11" fill="#f5c66b"/><circle cx="20" cy="18" r="3.5" fill="#070b1c"/></svg>
