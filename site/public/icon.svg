<svg xmlns="http://www.w3.org/2000/svg" viewBox="0 0 32 32"><rect width="32" height="32" rx="6" fill="#0b3238"/><path d="M4 25 20 6l7-2-3 7L9 29z" fill="#ffb858"/><path d="M4 25 20 6l7-2L6 27z" fill="#fff6de"/></svg>
