.console { max-width: 1680px; margin: 0 auto; padding: 0 16px 24px }

main {
  display: grid;
  grid-template: "picture side" auto "charts side" 1fr / minmax(0, 1fr) 350px;
  gap: 12px;
}

.picture, .side, .charts { display: grid; align-content: start; gap: 12px; min-width: 0 }
.picture { grid-area: picture }
.side { grid-area: side }
.charts { grid-area: charts }

@media (max-width: 1100px) {
  main { grid-template: "picture" "side" "charts" / minmax(0, 1fr) }
  .side { grid-template-columns: repeat(auto-fit, minmax(300px, 1fr)); align-items: start }
}

@media (max-width: 760px) {
  .console { padding: 0 10px 16px }
}
