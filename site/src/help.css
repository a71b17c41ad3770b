.help { width: min(38rem, 100% - 24px); max-width: none; }
h2 { outline: none; }
li + li { margin-top: 4px; }
ul { margin-top: 10px; }
