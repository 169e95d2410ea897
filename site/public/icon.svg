<svg xmlns="http://www.w3.org/2000/svg" viewBox="0 0 32 32">
<rect width="32" height="32" rx="8" fill="#0d382f"/>
<path d="M6 13v6M14.5 10v12M21 8v16M26 6v20" stroke="#ffc65c" stroke-width="3" stroke-linecap="round"/>
</svg>
