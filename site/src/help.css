h3 { outline: none }
p, li { color: #c5dcdc }
ul { display: grid; gap: 6px; padding-left: 1.2em; list-style: disc }
b { color: white }
.mark { color: var(--mark-color) }
.stripe { color: #ff9c94 }
