.people { display: flex; flex-wrap: wrap; gap: .5rem 1.75rem; margin: 0; padding: 0; list-style: none }
.people li { display: flex; align-items: center; gap: .5rem; margin: 0; line-height: 1.25 }
.people small { display: block }

footer { justify-content: end }
