<g fill="none" stroke="#3a3146" stroke-width="11" stroke-linecap="round" stroke-linejoin="round">
  <path d="M-42-66q-20-8-16-32t-10-28"/><path d="M-30-56l8 26-10 18 2 22M32-58l22 10 2 16"/>
</g>
<path d="M-48-60q0-26 34-28 28-2 54 12l4 22q-14 14-40 6-22-4-36 6-16-2-16-18z" fill="#3a3146"/>
<path d="M32-84l-1-28 16 13h10l16-13-1 28q1 22-20 22t-20-22z" fill="#3a3146"/>
<path d="M35-104l7 6-6 5zM69-104l-7 6 6 5zM50-76h8l-4 5z" fill="#f59fb5"/>
<g fill="#d9ec6c"><ellipse cx="44" cy="-85" rx="5" ry="4"/><ellipse cx="62" cy="-85" rx="5" ry="4"/></g>
<path d="M44-87h3v6h-3zM62-87h3v6h-3z" fill="#231c2c"/>
<path d="M64-74l16-3M64-71l15 4M43-74l-14-3M43-71l-13 4" stroke="#fffaea" stroke-width="1.2"/>
<g fill="#fffaea"><ellipse cx="57" cy="-29" rx="6.5" ry="7"/><ellipse cx="-27" cy="12" rx="9" ry="6"/><circle cx="-68" cy="-126" r="5.6"/></g>
