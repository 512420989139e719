/* Its height is fixed, so that the stage doesn't jump as the words change. */
.caption {
  display: flex;
  align-items: safe center;
  justify-content: center;
  gap: 10px;
  height: var(--caption-height, 3.6em);
  margin: 0;
  padding: 0 16px;
  overflow-y: auto;
  background: var(--panel);
  line-height: 1.3;
}

b {
  flex: none;
  padding: 2px 8px;
  border-radius: 5px;
  background: var(--cream);
  color: var(--night);
  font-size: 0.72em;
  letter-spacing: 0.08em;
  text-transform: uppercase;
}

.refused b { background: var(--alarm) }
.idle { color: var(--dim) }
.hint { background: var(--breeze) }
button { flex: none }
