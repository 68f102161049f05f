.help {
  width: min(38rem, 100vw - 2rem);
  max-width: none;
}

h2 { font-size: 1.5rem; font-weight: 500; outline: none }
h3 { font-size: 1.1rem; font-weight: 500 }
p, li { color: #c9cde3 }
