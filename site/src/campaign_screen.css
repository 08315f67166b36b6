h2.later { margin-top: 2.5rem }
.reason { white-space: pre-line; overflow-wrap: anywhere }

/* A backer's result, or a creator's next step, matters more than the list of versions. */
@media (max-width: 56rem) {
  aside { order: -1 }
}
