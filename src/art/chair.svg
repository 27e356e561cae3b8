<path d="M-22-72l4 42-8 48M-18-30h40l6 48M-21-8h45" fill="none" stroke="#4b4660" stroke-width="5" stroke-linejoin="round"/>
<path d="M-29-80q7-4 13 0l4 36h38q8 5 0 11h-50z" fill="#f2762e"/>
