<svg xmlns="http://www.w3.org/2000/svg" viewBox="0 0 32 32">
  <path d="M2 10h28" stroke="#74492b" stroke-width="6" stroke-linecap="round"/>
  <path d="M9 27V9a6 6 0 0 1 12 0v13" fill="none" stroke="#2fa845" stroke-width="5" stroke-linecap="round"/>
  <ellipse cx="21" cy="24" rx="5" ry="6" fill="#2fa845"/>
  <circle cx="9" cy="27" r="3.5" fill="#ffc928"/>
</svg>
