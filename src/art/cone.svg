<path d="M-6-72H6L26 0h8v12h-68V0h8z" fill="#f2762e"/><path d="M-11-54h22l4 14h-30zM-18-28h36l4 13h-44z" fill="#fffaea"/>
