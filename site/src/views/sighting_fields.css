.cow-field { display: grid; align-content: start; gap: 0.25rem }
fieldset { margin: 0 }
