.address { max-width: 18rem; white-space: normal; overflow-wrap: anywhere }
