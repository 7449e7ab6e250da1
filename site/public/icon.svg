<svg xmlns="http://www.w3.org/2000/svg" viewBox="0 0 32 32">
  <rect width="32" height="32" rx="6" fill="#12263d"/>
  <path d="M6 6h20v4h-8v12h8v4H6v-4h8V10H6z" fill="#dbe7f5"/>
  <path d="M14 17v5H9zM18 17v5h5z" fill="#ffa53d"/>
</svg>
