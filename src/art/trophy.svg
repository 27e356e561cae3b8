<path d="M-20-62h-13q0 24 18 24M20-62h13q0 24-18 24" fill="none" stroke="#d99a14" stroke-width="5"/>
<path d="M-22-70h44q0 38-17 44v14h10v8h-30v-8h10v-14q-17-6-17-44z" fill="#fbc531"/><path d="M-20-5h40v20h-40z" fill="#6d4732"/>
<path d="M0-62l3 8h9l-7 5 3 9-8-5-8 5 3-9-7-5h9z" fill="#fffaea"/>
