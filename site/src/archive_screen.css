.step-count { display: grid; grid-template-columns: 1.5rem 7rem; align-items: center }
