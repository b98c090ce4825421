.amount { white-space: nowrap }

.room { display: grid }
.room::after { content: attr(data-longest); visibility: hidden }
.room > span, .room::after { grid-area: 1 / 1 }
