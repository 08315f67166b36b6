.heading { display: grid; grid-template-columns: minmax(0, 1fr) 24rem; gap: 1.5rem 3rem; align-items: start; padding-bottom: 0.75rem }
h1 { font-size: clamp(2rem, 5vw, 2.75rem); overflow-wrap: anywhere }
.pitch { max-width: 40rem; font-size: 1.05rem; white-space: pre-line; overflow-wrap: anywhere }

@media (max-width: 56rem) {
  .heading { grid-template-columns: minmax(0, 1fr); --cover-height: 3rem }
}
