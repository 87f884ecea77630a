.tight-walk { margin: 0; overflow-wrap: anywhere }
