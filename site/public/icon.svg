<svg xmlns="http://www.w3.org/2000/svg" viewBox="0 0 32 32">
  <path d="M16 8h-4L4 2 3 16c-3 9 6 14 13 14z" fill="#e08a3c"/>
  <path d="M16 8h4l8-6 1 14c3 9-6 14-13 14z" fill="#3a3335"/>
  <path d="m16 17-8 11q8 4 16 0z" fill="#faf6ee"/>
  <g fill="#b5d06a"><circle cx="10" cy="17" r="2.5"/><circle cx="22" cy="17" r="2.5"/></g>
</svg>
