<path d="M-38-56l-12 24 2 26M22-56l2 24-6 26" fill="none" stroke="#231c2c" stroke-width="10" stroke-linecap="round" stroke-linejoin="round"/>
