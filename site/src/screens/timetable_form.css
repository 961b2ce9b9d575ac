.weekdays fieldset { display: grid; grid-template-columns: repeat(auto-fill, minmax(8rem, 1fr)); gap: 0.6rem 1rem }
.weekdays legend { font-weight: inherit }
.spells ul:empty { display: none }
