.describe { display: grid; grid-template-columns: repeat(auto-fit, minmax(min(24rem, 100%), 1fr)); gap: 1.5rem }
.describe > .panel { margin: 0 }
.fields { align-items: end }
