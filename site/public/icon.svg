<svg xmlns="http://www.w3.org/2000/svg" viewBox="0 0 16 16">
  <path fill="#0f766e" d="M1 1h4v4H1zM6 6h4v4H6zM11 11h4v4h-4z"/>
  <path fill="#a23f8f" d="M11 1h4v4h-4zM1 11h4v4H1z"/>
</svg>
