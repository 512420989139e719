.stars { display: inline-flex; color: var(--line) }
.stars :global(svg) { width: 1em; height: 1em; fill: currentColor }
.earned { color: var(--taxi) }

/* A high-contrast theme gives every star one color. */
@media (forced-colors: active) {
  .stars > :not(.earned) :global(svg) { fill: none }
}
