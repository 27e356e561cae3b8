<path d="M0 10v-74q0-9 8-9t8 9" fill="none" stroke="#6d4732" stroke-width="4.5" stroke-linecap="round"/>
<path d="M-40-32q13 12 27 0 13 12 26 0 14 12 27 0Q36 12 0 12t-40-44z" fill="#34457f"/><path d="M-13-32q13 12 26 0Q12 2 0 12q-12-10-13-44z" fill="#fffaea"/>
