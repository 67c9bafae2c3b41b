.feature { display: flex; flex: 1; align-items: center; gap: 0.25rem; min-width: 0; min-height: 2.5rem }
.wording { display: grid; flex: 1; overflow-wrap: anywhere }
