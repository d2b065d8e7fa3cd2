<svg xmlns="http://www.w3.org/2000/svg" viewBox="0 0 32 32"><rect width="32" height="32" rx="7" fill="#0d2c45"/><path d="M16 12v14M16 12V3M16 12l8 5M16 12l-8 5" stroke="#fff" stroke-width="2" stroke-linecap="round"/><path d="M3 26q3.25-3 6.5 0t6.5 0 6.5 0 6.5 0" fill="none" stroke="#ffc233" stroke-width="2.5" stroke-linecap="round"/></svg>
