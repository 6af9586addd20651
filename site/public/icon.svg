<svg xmlns="http://www.w3.org/2000/svg" viewBox="0 0 32 32"><rect width="32" height="32" rx="7" fill="#0d1420"/><circle cx="16" cy="16" r="9" fill="none" stroke="#e5b75c" stroke-width="2.5"/><circle cx="16" cy="7" r="4" fill="#5fd4c4"/></svg>
