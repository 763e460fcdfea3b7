<svg xmlns="http://www.w3.org/2000/svg" viewBox="0 0 32 32"><rect width="32" height="32" rx="8" fill="#d9531a"/><circle cx="16" cy="16" r="9" fill="#bfe8ff"/><circle cx="13" cy="13" r="2.5" fill="#fff"/></svg>
