.toolbar { justify-content: space-between }
.toolbar > :global([role=tablist]) { max-width: 100%; overflow-x: auto }
