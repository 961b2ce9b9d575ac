h1 em { font-style: normal; color: var(--tanker); white-space: nowrap }
.reason { font-size: 1.05rem; line-height: 1.55 }
.reason b { font-weight: 600; white-space: nowrap }
