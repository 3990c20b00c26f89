.traveler-buttons { --gap: 0.25rem; flex-wrap: nowrap; justify-content: flex-end }
.handler { white-space: normal; overflow-wrap: anywhere }
