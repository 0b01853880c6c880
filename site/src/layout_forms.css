.two-fields { display: grid; grid-template-columns: repeat(2, minmax(0, 1fr)); gap: 1rem }
.tank-list { min-height: 9rem; max-height: 40dvh; font-family: ui-monospace, monospace }
