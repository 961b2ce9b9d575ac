<svg xmlns="http://www.w3.org/2000/svg" viewBox="0 0 32 32"><path d="M16 2C11 10 6 14 6 20a10 10 0 0 0 20 0c0-6-5-10-10-18z" fill="#1769aa"/></svg>
