<svg xmlns="http://www.w3.org/2000/svg" viewBox="0 0 32 32"><rect width="32" height="32" rx="7" fill="#0d2038"/><circle cx="16" cy="16" r="11" fill="none" stroke="#e6f4fa" stroke-width="2"/><circle cx="16" cy="16" r="7" fill="#ff98a1"/></svg>
