/* On a small screen she has scrolled down to answer, so the picture follows her while it plays. */
.banner.is-playing { position: sticky; top: 0; z-index: 2 }
