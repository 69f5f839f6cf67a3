.offer { margin: 0 0 1rem }

/* Only the trips scroll, so the question and its buttons stay in sight on a phone. */
form { display: flex; flex-direction: column; max-height: calc(100dvh - 8rem) }
.trips { overflow-y: auto }
.trips > p { margin: 0 0 0.5rem }
.list > li { display: grid; gap: 0.15rem; justify-content: start; overflow-wrap: anywhere }
