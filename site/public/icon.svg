<svg xmlns="http://www.w3.org/2000/svg" viewBox="0 0 32 32">
  <rect width="32" height="32" rx="7" fill="#14224d"/>
  <path d="M8 5h16c0 10-5 14-8 25C13 19 8 15 8 5z" fill="#9fdcff"/>
  <g fill="#14224d"><circle cx="13" cy="10" r="1.3"/><circle cx="19" cy="10" r="1.3"/><ellipse cx="16" cy="15" rx="1.8" ry="2.4"/></g>
</svg>
