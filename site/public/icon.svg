<svg xmlns="http://www.w3.org/2000/svg" viewBox="0 0 32 32">
  <path d="M3 12H29V27H21L11 18H3Z" fill="#4cc3e6"/>
  <path d="M3 5V18H11L21 27H29V5" fill="none" stroke="#08799c" stroke-width="3" stroke-linecap="round" stroke-linejoin="round"/>
</svg>
