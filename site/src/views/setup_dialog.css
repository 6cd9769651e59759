.setup { width: min(50rem, 100vw - 1rem); max-width: none }
.inventory { max-height: max(14rem, 100dvh - 27rem) }
.owned { width: 4.5rem; text-align: end }
