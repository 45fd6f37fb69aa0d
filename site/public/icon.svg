<svg xmlns="http://www.w3.org/2000/svg" viewBox="0 0 32 32"><rect width="32" height="32" rx="6" fill="#de8d55"/><path d="M9 5h14l3 22h-8l-2-14-2 14H6z" fill="#35706e" stroke="#f8f0dc" stroke-width="1.5" stroke-linejoin="round"/></svg>
