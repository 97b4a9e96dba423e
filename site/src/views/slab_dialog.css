.slab-dialog { width: min(94vw, max(22rem, (100dvh - 13rem) * 4 / 3)); max-width: none; padding: 16px }

.plate { position: relative; overflow: hidden; border-radius: 8px; background: #12100e }
.plate p { position: absolute; inset: 0; display: grid; place-items: center; margin: 0 }

canvas { display: block; width: 100%; height: auto; opacity: 0 }
.ready canvas { opacity: 1; transition: opacity 0.6s }

form { display: flex; flex-flow: row wrap; align-items: end; justify-content: end; gap: 8px; max-width: none }
form button { align-self: end }
label { flex: 1 1 14rem }
