.findings { max-height: var(--list-height); overflow: auto }
.link { text-align: start; white-space: normal }
