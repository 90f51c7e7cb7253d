input, fieldset { scroll-margin-bottom: 6rem }
fieldset, .hose { grid-column: 1 / -1 }
fieldset { display: grid; gap: .25rem; min-width: 0; margin: 0; padding: 0; border: 0 }
.days { display: grid; grid-template-columns: repeat(7, minmax(0, 1fr)) }
.days label { display: grid; grid-template-columns: auto; justify-content: stretch; justify-items: center; gap: .25rem; margin: 0; padding-block: .3rem; font-size: .8rem }
