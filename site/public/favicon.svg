<svg xmlns="http://www.w3.org/2000/svg" viewBox="0 0 32 32"><rect width="32" height="32" rx="7" fill="#14406b"/><path d="M3 26 13 8l6 10 3-4 7 12z" fill="#fff"/><circle cx="24" cy="8" r="3" fill="#ffc94d"/></svg>
