<path d="M-36-38q16 12 36 6h22q16 14 6 34T-8 12q-28-6-28-50z" fill="#ffd435"/><circle cx="14" cy="-44" r="18" fill="#ffd435"/>
<path d="M29-48l15 3q-3 10-15 8z" fill="#f2762e"/><circle cx="19" cy="-49" r="2.8" fill="#33283f"/><path d="M-18-20q14 4 28 0-4 16-16 13t-12-13z" fill="#f0b41c"/>
