.about { display: grid; grid-template-columns: repeat(auto-fit, minmax(min(19rem, 100%), 1fr)); gap: 1rem 2.5rem; font-size: 0.9rem }
h3 { margin: 0 0 0.4rem; font-size: 1rem }
ul { margin: 0; padding-left: 1.1rem }
li + li { margin-top: 0.35rem }
