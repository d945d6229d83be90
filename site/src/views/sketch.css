ul { display: grid; margin: 0; padding: 0; list-style: none; outline: none }
li { display: flex; align-items: center; gap: 10px; min-height: 32px; margin: 0 }
li span { flex: 1 }
b { display: grid; place-items: center; width: 22px; height: 22px; border-radius: 50%; background: #6a35d6; color: #fff; font-size: 0.8rem }
.missing { color: var(--muted-foreground) }
.missing b { border: 1.5px dashed currentColor; background: none; color: inherit }
progress { width: 100% }
