/* On a small screen she has scrolled down to answer, so the picture follows her while it plays. */
.banner.is-playing { position: sticky; top: 0; z-index: 2 }

.place { color: #dbe9f5; font-size: 0.85rem }
h1 { font-size: clamp(1.3rem, 3vw, 1.9rem); line-height: 1.2 }
