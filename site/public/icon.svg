<svg xmlns="http://www.w3.org/2000/svg" viewBox="-1.3 -1.2 2.6 2.6">
  <path fill="#dd4436" d="M0-1.1C.58-1.1 1-.66 1-.1 1 .5.5 1.04.05 1.14L.12 1.27H-.12L-.05 1.14C-.5 1.04-1 .5-1-.1-1-.66-.58-1.1 0-1.1Z"/>
</svg>
