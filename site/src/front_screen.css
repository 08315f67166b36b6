.hero { display: grid; gap: 1rem; justify-items: start; padding-block: clamp(0rem, 3vw, 2rem) }
.hero > * { margin: 0 }
.hero h1 { font-size: clamp(2.2rem, 6vw, 3.6rem); line-height: 1.05 }
.hero p { max-width: 38rem; font-size: 1.15rem; color: var(--muted-foreground) }
