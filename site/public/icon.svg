<svg xmlns="http://www.w3.org/2000/svg" viewBox="0 0 32 32">
  <rect width="32" height="32" rx="6" fill="#faf3e4"/>
  <path d="M4 5h5v23H4zM17 5h5v15h-5z" fill="#ff2671"/>
  <path d="M10.5 5h5v19h-5zM23.5 5h5v11h-5z" fill="#2158c5"/>
</svg>
