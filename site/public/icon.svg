<svg xmlns="http://www.w3.org/2000/svg" viewBox="0 0 32 32">
  <rect width="32" height="32" rx="7" fill="#f6c231"/>
  <g transform="rotate(35 16 16)">
    <path d="M16 10c4 0 6 3 5 6-2 1-2 3 0 4 4 5 1 10-5 10s-9-5-5-10c2-1 2-3 0-4-1-3 1-6 5-6z" fill="#8a3c12"/>
    <path d="M16 2v18M16 24v3" stroke="#17131a" stroke-width="2.6" stroke-linecap="round"/>
  </g>
</svg>
