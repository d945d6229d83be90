p { margin: 0; line-height: 1.35 }
