.agreement { border-color: var(--success-mark) }
.agreement h2 { flex: 1; font: 600 1.4rem/1.25 var(--font-heading) }
.seal { display: grid; place-items: center; width: 2.75rem; height: 2.75rem; border-radius: 50%; background: var(--success-soft); color: var(--success); font-size: 1.35rem }
