/* Most pars are found before this has faded in. */
.waiting {
  display: grid;
  place-content: center;
  justify-items: center;
  gap: 12px;
  min-height: 100dvh;
  padding-inline: 20px;
  text-align: center;
  animation: fade-in 200ms 300ms backwards;
}

h2, p { margin: 0 }
p { color: var(--dim) }

@keyframes fade-in { from { opacity: 0 } }
