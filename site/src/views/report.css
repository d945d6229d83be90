.report { --gap: 12px }
h2 { font: italic 600 1.45rem/1.2 var(--font-title) }
p { margin: 0 }
