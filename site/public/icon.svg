<svg xmlns="http://www.w3.org/2000/svg" viewBox="0 0 32 32"><rect width="32" height="32" rx="6" fill="#2c403c"/><path d="M5 28V15h4v-5h4V4h6v6h4v5h4v13Z" fill="#faf3e1"/><path d="M12 28v-6a4 4 0 0 1 8 0v6Z" fill="#a63d2f"/></svg>
