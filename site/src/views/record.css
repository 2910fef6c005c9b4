.record { width: min(76rem, 96vw); max-width: none; height: 90dvh; align-content: start }
header { display: flex; align-items: center; justify-content: space-between }
h2 { margin: 0 }
.story { display: flex; align-items: center; justify-content: start; gap: 8px; text-align: left }
.story:hover .words { text-decoration: underline }
