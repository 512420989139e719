/* It always has room for the longest caption, so that the stage doesn't jump as the words change.
   If a wide font needs more, it grows. */
.caption {
  --lines: 2;
  align-content: center;
  box-sizing: border-box;
  min-height: calc(var(--lines) * 1.3em + 1em);
  margin: 0;
  padding: 0.25em 10px;
  background: var(--panel);
  line-height: 1.3;
  text-align: center;
}

@container (width < 42em) { .caption { --lines: 3 } }
@container (width < 28em) { .caption { --lines: 4 } }
@container (width < 23em) { .caption { --lines: 5 } }
@container (width < 19em) { .caption { --lines: 6 } }

b {
  margin-right: 8px;
  padding: 2px 8px;
  border-radius: 5px;
  background: var(--cream);
  color: var(--night);
  font-size: 0.72em;
  letter-spacing: 0.08em;
  text-transform: uppercase;
  vertical-align: 0.12em;
}

.refused b { background: var(--alarm) }
.idle { color: var(--dim) }
.hint { background: var(--breeze) }
button { margin-left: 10px }
