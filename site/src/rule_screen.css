.measured { display: grid; gap: 0.25rem; justify-items: start; white-space: normal }
