<svg xmlns="http://www.w3.org/2000/svg" viewBox="-26 -30 52 52" stroke="#362a24" stroke-width="3" stroke-linejoin="round">
  <path fill="#fffdf6" d="M-15 -4h30v24h-30Z"/>
  <path fill="#2f7fdb" d="M-21 -2Q-6 -10 0 -27Q6 -10 21 -2Z"/>
</svg>
