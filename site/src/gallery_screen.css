.gallery { --tile: 14rem; outline: none }
.tile, .tile:hover { background: none; justify-content: stretch }
.tile .badge { justify-self: center }

.close-up { display: grid; gap: 1rem; grid-template-columns: minmax(0, 1fr) }
.close-up h2 { font: 600 1.5rem var(--font-heading); overflow-wrap: anywhere; white-space: pre-wrap }
.close-up figure { margin: 0 auto; width: min(100%, 50dvh) }
header, footer { align-items: start; display: flex; gap: 0.5rem; justify-content: space-between }
footer { flex-wrap: wrap }
footer button { flex: auto }
footer p { flex: 100%; margin: 0 }
