.two-lines { max-width: 18rem; padding-block: .375rem }
.address { font-weight: 600; white-space: normal; overflow-wrap: anywhere }
