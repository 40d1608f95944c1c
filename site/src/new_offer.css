#new-offer { --gap: .5rem; scroll-margin-top: 1rem }
.new-offer { display: grid; grid-template-columns: minmax(0, 1fr); gap: .5rem }
