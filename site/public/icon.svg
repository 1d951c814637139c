<svg xmlns="http://www.w3.org/2000/svg" viewBox="-4 -4 32 32"><rect x="-4" y="-4" width="32" height="32" rx="5" fill="#12324a"/><path d="M3.5 20.5L19 5M7 5h12v12" fill="none" stroke="#ffd966" stroke-width="3.4"/></svg>
