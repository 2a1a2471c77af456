.help { width: min(38rem, 100vw - 2rem); max-width: none; line-height: 1.4 }
p { margin: 0.6rem 0 }
