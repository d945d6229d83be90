.help { display: grid; gap: 14px }
h2 { font: italic 600 1.45rem/1.2 var(--font-title) }
p, li { margin: 0 }
ol { display: grid; gap: 8px; margin: 0; padding-left: 1.3em }
b, li::marker { color: var(--primary) }

/* It takes the focus, which would otherwise scroll a phone's help to its end. */
button { position: sticky; bottom: 0; justify-self: end }
