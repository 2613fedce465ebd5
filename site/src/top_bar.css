/* A label is as wide as the widest that it could be, so that no step moves the buttons after it. */
.label { text-align: start }
.label::after { content: attr(data-room-for); display: block; height: 0; overflow: hidden; visibility: hidden; white-space: pre }
