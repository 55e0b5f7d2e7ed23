h2 { outline: none }
p { color: inherit }
