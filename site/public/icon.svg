<svg xmlns="http://www.w3.org/2000/svg" viewBox="-45 -48 90 90" stroke="#7c3f42" stroke-width="3" stroke-linecap="round" stroke-linejoin="round">
  <path d="M-31-10Q-45-26-38-39Q-22-39-12-27ZM31-10Q45-26 38-39Q22-39 12-27Z" fill="#ec93a0"/>
  <ellipse rx="36" ry="31" fill="#f8bcc0"/>
  <ellipse cy="9" rx="15" ry="11" fill="#ee98a4"/>
  <path d="M-5 7v4M5 7v4M-14-10v2M14-10v2" stroke-width="6"/>
</svg>
