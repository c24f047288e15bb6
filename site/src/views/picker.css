.picker { width: min(32rem, 100vw - 1.5rem); max-width: none }
.choices { display: grid; gap: 8px }

.choices button {
  display: grid;
  justify-content: start;
  gap: 2px;
  padding: 10px 14px;
  border: 1px solid var(--rule);
  border-radius: 8px;
  background: var(--well);
  text-align: left;
  white-space: normal;
}
.choices button:hover { border-color: var(--gas) }
.choices span { color: var(--dim); font-size: 0.93rem }
