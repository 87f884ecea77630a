/* Each stays on one line if it can, and no mark of direction in a name reaches beyond its box. */
.contact, .contact > * { display: inline-block }
