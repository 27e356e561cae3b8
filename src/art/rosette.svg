<path d="M-14-34l-12 48 11-6 7 9 8-48zM14-34l12 48-11-6-7 9-8-48z" fill="#1f5fae"/>
<circle cy="-44" r="21" fill="#2f7fd6" stroke="#2f7fd6" stroke-width="11" stroke-dasharray="0 9.42" stroke-linecap="round"/>
<circle cy="-44" r="16" fill="#fffaea"/><text y="-39" font-size="14" text-anchor="middle" fill="#1f5fae">1st</text>
