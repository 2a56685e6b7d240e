<svg xmlns="http://www.w3.org/2000/svg" viewBox="0 0 32 32"><rect width="32" height="32" rx="7" fill="#8f1d1a"/><path d="M4 8h15v13H4zM20 12h5l3 4v5h-8z" fill="#ffc233"/><g fill="#fff"><circle cx="10" cy="23" r="3"/><circle cx="23" cy="23" r="3"/></g></svg>
